// What has been recorded for a booking, in a word or two.
import ../../src/booking { Attendance }
import ../../src/records { BookingRow }
import ./words

pub view MarkBadge(row: BookingRow) {
  <span class="badge {tone(row.mark.attendance)}">
    if row.mark.attendance is :unrecorded and not row.has_started {
      "Booked"
    } else {
      {words.attendance(row.mark.attendance)}
    }
  </span>
}

table tone(attendance: Attendance) -> Literal {
  :unrecorded => ""
  :attended   => "success"
  :missed     => "danger"
  :excused    => "primary"
}
