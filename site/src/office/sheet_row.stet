// One pitch on one day, with the office's buttons for its morning and afternoon.
import icons { Icon }
import /src/day_sheet { SheetPitch, SheetShift }
import ../cancel_button { CancelButton }
import ../mark_badge { MarkBadge }
import ./book_dialog { BookDialog }
import ./mark_buttons { MarkButtons }

// `children` is the row's title.
pub view SheetRow(pitch: SheetPitch, children: view()) {
  <li>
    <div class="sheet-title">children()</div>
    for slot in pitch.shifts key slot.shift.number() { <ShiftCell pitch={pitch} slot={slot}/> }
  </li>
}

view ShiftCell(pitch: SheetPitch, slot: SheetShift) {
  var is_booking = false

  <div class="cell" class.vacant={slot.bookings.is_empty()}>
    for row in slot.bookings {
      <div class="line">
        <p>
          <small>
            {slot.shift.half.label} if row.mark.is_released { ", released" }
          </small>
          <a href="/office/vendors/{row.vendor_id}">{row.vendor_name}</a>
        </p>
        if row.may_manage {
          <MarkButtons row={row}/>
        } else {
          <span class="row tight">
            if row.may_cancel {
              <CancelButton booking_id={row.id} subject={row.vendor_name} shift={row.shift}/>
            }
            <MarkBadge row={row}/>
          </span>
          <small class="own muted">"A colleague has to mark your shifts."</small>
        }
      </div>
    }
    if slot.opening is not :to_nobody {
      <div class="line">
        <p>
          <small>{slot.shift.half.label}</small>
          <span>
            if slot.opening is :to_regular { "Open to the regular" } else { "Open" }
          </span>
        </p>
        <button
          class="small"
          aria-label="Book {pitch.name}, {slot.shift.text()}"
          on.click={@is_booking = true}
        >
          <Icon name={icons.plus}/>"Book"
        </button>
      </div>
    } else if slot.bookings.is_empty() {
      <div class="line">
        <p><small>{slot.shift.half.label}</small><span>"Can't be booked"</span></p>
      </div>
    }
    if @is_booking {
      <BookDialog pitch={pitch} slot={slot} on.close={@is_booking = false}/>
    }
  </div>
}
