// These tests break each rule on purpose, as booking_rules.tests does.
import server/private_rows { Private }
import ../share/shifts { Weekday, Weekly, afternoon, march, morning }
import ./booking_rules { booked, broken_rule_in, sample_state }
import ./usual_shift { UsualShift }

pub fn anns(weekday: Weekday, not_covered_by: List<Text> = []) -> Private<UsualShift> {
  Private("ann", UsualShift {
    pitch_id: "station",
    weekly: Weekly { weekday, half: :morning },
    not_covered_by,
  })
}

// Ann usually has the station on Wednesday mornings, of which the next is the 3rd.
pub fn usual_state() -> State {
  var db = sample_state()
  db.usual_shifts.insert("wednesdays", anns(:wednesday))
  db
}

// Saves a booking as a round does, with a try for each usual shift that it may be a date of.
pub fn book_as_usual(edit db: State, made: Private<Booking>) {
  db.bookings.put("new", made)
  for id in db.usual_shifts.all().keys() {
    db.usual_tries.put((id, inside(made).shift.date), :booked)
  }
}

test "only its vendor or the office adds or removes a usual shift, and none is edited" {
  rule = "only its vendor or the office adds or removes a usual shift, and none is edited"
  (who, expected) =
    each(("ann", ""), ("clerk", ""), ("bo", rule), ("stranger", rule), ("app", rule))
  before = usual_state()
  expect broken_rule_in(before, who, db => db.usual_shifts.put("new", anns(:friday))) == expected
  expect broken_rule_in(before, who, db => db.usual_shifts.remove("wednesdays")) == expected
  expect broken_rule_in(before, who, db => db.usual_shifts.put("wednesdays", anns(:friday))) == rule
}

test "by itself, the app only books usual shifts that haven't started" {
  rule = "by itself, the app only books usual shifts that haven't started"
  var before = usual_state()
  before.usual_shifts.insert("mondays", anns(:monday))
  before.bookings.remove("now")
  (made, expected) = each(
    (booked("ann", morning(3)), ""),
    (booked("ann", morning(15)), ""),
    (booked("ann", morning(17)), "only the regular books early"),
    (booked("ann", morning(1)), rule),
    (booked("ann", morning(4)), rule),
    (booked("ann", afternoon(3)), rule),
    (booked("ann", morning(3), "market"), rule),
    (booked("bo", morning(3)), rule),
  )
  expect broken_rule_in(before, "app", db => book_as_usual(edit db, made)) == expected
  expect broken_rule_in(before, "app", db => db.bookings.remove("tomorrow")) == rule
}

test "a usual shift never changes or forgets a try, until it's removed" {
  rule = "a usual shift never changes or forgets a try, until it's removed"
  who = each("app", "ann", "office")
  key = (Text("wednesdays"), march(each(-361, 3)))
  var before = usual_state()
  before.usual_tries.insert(key, :refused)
  expect broken_rule_in(before, who, db => db.usual_tries.remove(key)) == rule
  expect broken_rule_in(before, who, db => db.usual_tries.put(key, :booked)) == rule
  expect broken_rule_in(before, "ann", db => {
    db.usual_shifts.remove("wednesdays")
    db.usual_tries.remove(key)
  }) == ""
}

test "by itself, the app only books a date as it's first tried" {
  rule = "by itself, the app only books a date as it's first tried"
  made = booked("ann", morning(3))
  var before = usual_state()
  expect broken_rule_in(before, "app", db => db.bookings.put("new", made)) == rule
  before.usual_tries.insert(("wednesdays", march(3)), :booked)
  expect broken_rule_in(before, "app", db => book_as_usual(edit db, made)) == rule
  expect broken_rule_in(before, "ann", db => db.bookings.put("new", made)) == ""
}
