import server/private_rows { Private }
import ../share/shifts { afternoon, march, morning }
import ./booking { Attendance, Booking }
import ./state { Vendor }

const vendor_ids: [Str] = ["ann", "bo", "cy"]

// One line of the book. `back` counts shifts back from the afternoon of 3 March.
data Line { vendor: Choice, is_elsewhere: Bool, back: Back, attendance: Attendance }
type Choice = Int where 0 <= it < 3
type Back = Int where 0 <= it < 28

fn Line.shift(self) -> Shift {
  if @back % 2 == 0 { afternoon(3 - @back / 2) } else { morning(3 - @back / 2) }
}

// A book in which a week counts as recent.
fn empty_book() -> State {
  var db = State {}
  db.periods.recent_days = 7
  for id in vendor_ids { db.vendors.insert(id, Vendor { name: "Someone", badge: "" }) }
  db
}

fn write(
  edit db: State,
  vendor_id: Str,
  shift: Shift,
  attendance: Attendance,
  pitch_id: Str = "station",
) {
  id = db.bookings.size().zero_pad(4)
  db.bookings.insert(id, Private(vendor_id, Booking { pitch_id, shift, attendance }))
}

// The brief, read slowly, for the station at 9:00 on 1 March. That's the shift that is 5 back, and
// the week that ends with it began with the one that is 17 back.
fn plain_regular(lines: [Line]) -> Text? {
  counted = lines.filter(line => {
    not line.is_elsewhere and line.back >= 5 and line.attendance is :attended | :excused
  })

  var best: Text? = none, most = 0
  for line in counted.sorted_by(line => -line.back) {
    recent = counted.count(other => other.vendor == line.vendor and other.back <= 17)
    if recent > most { (best, most) = (Text(vendor_ids[line.vendor]), recent) }
  }

  best
}

test "the regular is the one that a plain reading of the brief finds" (drawn: List<Line>) {
  var db = empty_book(), lines = List<Line>()
  for line in drawn {
    (vendor_id, pitch_id) =
      (vendor_ids[line.vendor], if line.is_elsewhere { "market" } else { "station" })
    if is_taken(db, pitch_id, line.shift()) or is_booked(db, vendor_id, line.shift()) { continue }
    write(edit db, vendor_id, line.shift(), line.attendance, pitch_id)
    lines.push(line)
  }

  expect regular_of(db, "station", Today { date: march(1), hour: 9 }) == plain_regular(lines)
}

test "a shift counts from when it starts to the end of the seventh day" {
  var db = empty_book()
  write(edit db, "ann", afternoon(1), :excused)
  expect regular_of(db, "station", Today { date: march(1), hour: 12 }) is none
  expect regular_of(db, "station", Today { date: march(1), hour: 13 }) == "ann"
  expect regular_of(db, "station", Today { date: march(7), hour: 23 }) == "ann"
  expect regular_of(db, "station", Today { date: march(8), hour: 0 }) is none
}

test "a start from long ago wins a tie, but a missed shift isn't a start" {
  var db = empty_book()
  write(edit db, "bo", morning(-400), :missed)
  write(edit db, "ann", morning(-300), :attended)
  write(edit db, "bo", morning(-1), :attended)
  write(edit db, "ann", morning(0), :excused)
  expect regular_of(db, "station", Today { date: march(1), hour: 9 }) == "ann"
}

test "a vendor who has left isn't the regular" {
  var db = empty_book()
  for day in [-2, -1] { write(edit db, "ann", morning(day), :attended) }
  write(edit db, "bo", morning(0), :attended)
  _ = db.vendors.update("ann", vendor => { vendor.has_left = true })
  expect regular_of(db, "station", Today { date: march(1), hour: 9 }) == "bo"
}
