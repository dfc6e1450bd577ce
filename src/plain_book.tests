// The brief and NOTES.md, read slowly, for tests to compare the server with. It calls none of the
// code that it checks, so it has its own hours and its own idea of what counts.
import time { Date }
import ../share/shifts { Half, Shift, march }
import ../share/standing { Standing }
import ./booking { Attendance }
import ./progress { Progress, RecentShift }

// One booking. Days are counted as `march` counts them.
pub data Line {
  id: Text,
  vendor_id: Text,
  pitch_id: Text,
  day: Int,
  half: Half,
  attendance: Attendance = :unrecorded,
  is_released: Bool = false,
}

pub fn Line.shift(self) -> Shift { Shift { date: march(@day), half: @half } }

fn Line.starts_at(self) -> (Int, Int) {
  (@day, if @half is :morning { 7 } else { 13 })
}

pub data PlainBook {
  vendor_ids: List<Text>,
  left: List<Text> = [],
  lines: List<Line> = [],  // in the order that they were booked
  recent_days: Int = 28,
  day: Int = 1,
  hour: Int = 9,
}

// Whether adding this line would book its vendor or its pitch twice.
pub fn PlainBook.clashes(self, line: Line) -> Bool {
  @lines.filter(other => other.starts_at() == line.starts_at()).any(other => {
    other.vendor_id == line.vendor_id or (other.pitch_id == line.pitch_id and not other.is_released)
  })
}

pub fn PlainBook.has_started(self, line: Line) -> Bool { line.starts_at() <= (@day, @hour) }

pub fn PlainBook.is_too_old(self, line: Line) -> Bool { line.day + @recent_days <= @day }

// Every shift that has ever counted on this pitch, oldest first.
fn PlainBook.credits(self, pitch_id: Str) -> List<Line> {
  @lines
    .filter(line => line.pitch_id == pitch_id and line.attendance is :attended | :excused)
    .filter(line => @has_started(line))
    .sorted_by(line => line.starts_at())
}

pub fn PlainBook.start(self, pitch_id: Str, vendor_id: Str) -> Line? {
  @credits(pitch_id).first_where(line => line.vendor_id == vendor_id)
}

pub fn PlainBook.counted(self, pitch_id: Str, vendor_id: Str) -> List<Line> {
  @credits(pitch_id).filter(line => line.vendor_id == vendor_id and not @is_too_old(line))
}

// Who would be the regular if `climber` had `more` shifts there.
fn PlainBook.regular_if(self, pitch_id: Str, climber: Str, more: Int) -> Text? {
  var by_start = @credits(pitch_id).map(line => line.vendor_id)
  by_start.push(climber)
  var best: Text? = none, most = 0
  for id in by_start.filter(id => not @left.has(id)) {
    count = @counted(pitch_id, id).size + (if id == climber { more } else { 0 })
    if count > most { (best, most) = (id, count) }
  }

  best
}

pub fn PlainBook.regular(self, pitch_id: Str) -> Text? { @regular_if(pitch_id, "", 0) }

// Gives a vendor who hasn't left one shift after another, until they're the regular.
pub fn PlainBook.needs(self, pitch_id: Str, vendor_id: Str) -> Int {
  var more = 0
  while @regular_if(pitch_id, vendor_id, more) != vendor_id { more += 1 }
  more
}

pub fn PlainBook.selling(self) -> List<Text> { @vendor_ids.filter(id => not @left.has(id)) }

fn PlainBook.standing(self, pitch_id: Str, vendor_id: Str, is_for_office: Bool) -> Standing {
  regular = @regular(pitch_id) else return :vacant
  if @counted(pitch_id, vendor_id).is_empty() { return :outsider }
  if regular != vendor_id {
    needed = @needs(pitch_id, vendor_id)
    return if needed <= 3 or is_for_office { :behind(needed) } else { :far_behind }
  }

  rivals = @selling().filter(id => id != vendor_id and not @counted(pitch_id, id).is_empty())
  closest = rivals.map(id => @needs(pitch_id, id)).min() else @needs(pitch_id, "a newcomer")
  if closest <= 3 or is_for_office { :regular(closest) } else { :far_ahead }
}

// The book as it would stay if nobody worked again, and only this vendor's coming shifts counted.
fn PlainBook.with_no_more_shifts(self, vendor_id: Str) -> PlainBook {
  PlainBook {
    ..self,
    lines: @lines.filter(line => line.vendor_id == vendor_id or @has_started(line)),
  }
}

fn PlainBook.is_at_risk(self, pitch_id: Str, vendor_id: Str) -> Bool {
  quiet = @with_no_more_shifts(vendor_id)
  @regular(pitch_id) == vendor_id and [1, 2, 3, 4, 5, 6, 7].any(nights => {
    PlainBook { ..quiet, day: @day + nights, hour: 0 }.regular(pitch_id) != vendor_id
  })
}

// Looks at the end of each coming day, until all of their shifts are too old.
fn PlainBook.counts_until(self, pitch_id: Str, vendor_id: Str) -> Date? {
  own = @lines.filter(line => line.vendor_id == vendor_id)
  var later = PlainBook { ..self, lines: own, hour: 23 }, last: Date? = none
  while own.any(line => not later.is_too_old(line)) {
    if not later.counted(pitch_id, vendor_id).is_empty() { last = march(later.day) }
    later.day += 1
  }

  last
}

// All that a vendor's card for this pitch should say.
pub fn PlainBook.card(
  self,
  pitch_id: Str,
  pitch_name: Str,
  vendor_id: Str,
  is_for_office: Bool = false,
) -> Progress {
  had = @lines
    .filter(line => line.pitch_id == pitch_id and line.vendor_id == vendor_id)
    .filter(line => @has_started(line) and not @is_too_old(line))
    .sorted_by(line => line.starts_at())
  (counted, next_week) = (@counted(pitch_id, vendor_id), PlainBook { ..self, day: @day + 7 })
  Progress {
    pitch_id,
    pitch_name,
    standing: @standing(pitch_id, vendor_id, is_for_office),
    is_at_risk: @is_at_risk(pitch_id, vendor_id),
    days: List.filled_by(@recent_days, back => march(@day - back)).reversed(),
    recent: had.map(line => RecentShift { shift: line.shift(), attendance: line.attendance }),
    counted: counted.size,
    expiring: counted.count(line => next_week.is_too_old(line)),
    counts_until: @counts_until(pitch_id, vendor_id),
  }
}
