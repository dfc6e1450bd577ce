// Wording that several screens share.
import ../../src/booking { Attendance }
import ../../src/pitches { PitchDetails }

pub table attendance(mark: Attendance) -> Str {
  :unrecorded => "Not recorded yet"
  :attended   => "Attended"
  :missed     => "Missed"
  :excused    => "Excused"
}

pub fn whereabouts(pitch: PitchDetails) -> Text {
  [pitch.area, pitch.note].filter(part => not part.is_blank()).join(" · ")
}
