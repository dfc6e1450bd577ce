// A vendor's shifts, newest first, to sort and filter.
import extra/data_table
import extra/data_table { FilterOption }
import ../../src/booking { Attendance }
import ../../src/records { BookingRow }
import ./mark_badge { MarkBadge }
import ./office/mark_buttons { MarkButtons }
import ./vendor/own_shift_buttons { OwnShiftButtons }
import ./words

// Each row ends with the office's buttons, or else the vendor's.
pub view HistoryTable(rows: List<BookingRow>) {
  live marks =
    Attendance.all.map(it => FilterOption { value: it.name, label: words.attendance(it) })
  live columns = [
    data_table.column("shift.date", "Shift", sortable: false),
    data_table.column("pitch_name", "Pitch", filter: true),
    data_table.column("mark.attendance", "Attendance", options: @marks, cell_class: "wrap"),
    data_table.column("actions", "Change", cell_class: "row-buttons", has_data: false),
  ]
  live table = data_table.table(rows, row => row.id, @columns)

  <div class="row">
    <data_table.Filter table={@table} field="pitch_name"/>
    <data_table.Filter table={@table} field="mark.attendance"/>
  </div>
  <data_table.Table table={@table} label="Shifts" empty="There are no shifts yet.">
    view cell(row, field) {
      match field {
        "shift.date" => "{row.shift.text()}"
        "pitch_name" => "{row.pitch_name}"
        "mark.attendance" => <span class="row tight mark">
          <MarkBadge row={row}/>
          if row.mark.reason is some(reason) { <q class="muted">{reason}</q> }
        </span>
        else => if row.may_manage { <MarkButtons row={row}/> } else { <OwnShiftButtons row={row}/> }
      }
    }
  </data_table.Table>
  if @table.page_count > 1 { <data_table.Footer table={@table}/> }
}
