// Wording that several screens share.
import ../../src/booking { Attendance }

pub table attendance(mark: Attendance) -> Str {
  :unrecorded => "Not recorded yet"
  :attended   => "Attended"
  :missed     => "Missed"
  :excused    => "Excused"
}
