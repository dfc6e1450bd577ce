// What has been recorded for a booking, and what has come of any request to be excused.
import ../../src/booking { Attendance }
import ../../src/records { BookingRow }
import ./words

pub view MarkBadge(row: BookingRow) {
  <span class="badge {tone(row.mark.attendance)}">
    if row.mark.attendance is :unrecorded and not row.has_started {
      "Booked"
    } else {
      {words.attendance(row.mark.attendance)}
    }
  </span>
  if row.mark.is_released { <span class="badge">"Pitch released"</span> }
  if row.mark.is_asking {
    <span class="badge warning">"Asked to be excused"</span>
  } else if row.mark.reason is not none and row.mark.attendance is :unrecorded | :missed {
    <span class="badge">"Not excused"</span>
  }
}

table tone(attendance: Attendance) -> Literal {
  :unrecorded => ""
  :attended   => "success"
  :missed     => "danger"
  :excused    => "primary"
}
