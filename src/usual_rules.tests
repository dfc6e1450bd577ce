// These tests break each rule on purpose.
import ../share/shifts { afternoon, march, morning }
import ./rule_helpers { anns, book_as_usual, booked, broken_rule_in, usual_state }

test "only its vendor or the office adds or removes a usual shift, and none is edited" {
  rule = "only its vendor or the office adds or removes a usual shift, and none is edited"
  (who, expected) =
    each(("ann", ""), ("clerk", ""), ("bo", rule), ("stranger", rule), ("app", rule))
  before = usual_state()
  expect broken_rule_in(before, who, db => db.usual_shifts.put("new", anns(:friday))) == expected
  expect broken_rule_in(before, who, db => db.usual_shifts.remove("wednesdays")) == expected
  expect broken_rule_in(before, who, db => db.usual_shifts.put("wednesdays", anns(:friday))) == rule
}

test "by itself, the app only books usual shifts that haven't started" {
  rule = "by itself, the app only books usual shifts that haven't started"
  var before = usual_state()
  before.usual_shifts.insert("mondays", anns(:monday))
  before.bookings.remove("now")
  (made, expected) = each(
    (booked("ann", morning(3)), ""),
    (booked("ann", morning(15)), ""),
    (booked("ann", morning(17)), "only the regular books early"),
    (booked("ann", morning(1)), rule),
    (booked("ann", morning(4)), rule),
    (booked("ann", afternoon(3)), rule),
    (booked("ann", morning(3), "market"), rule),
    (booked("bo", morning(3)), rule),
  )
  expect broken_rule_in(before, "app", db => book_as_usual(edit db, made)) == expected
  expect broken_rule_in(before, "app", db => db.bookings.remove("tomorrow")) == rule
}

test "a usual shift never changes or forgets a try, until it's removed" {
  rule = "a usual shift never changes or forgets a try, until it's removed"
  who = each("app", "ann", "office")
  key = (Text("wednesdays"), march(each(-361, 3)))
  var before = usual_state()
  before.usual_tries.insert(key, :refused)
  expect broken_rule_in(before, who, db => db.usual_tries.remove(key)) == rule
  expect broken_rule_in(before, who, db => db.usual_tries.put(key, :booked)) == rule
  expect broken_rule_in(before, "ann", db => {
    db.usual_shifts.remove("wednesdays")
    db.usual_tries.remove(key)
  }) == ""
}

test "by itself, the app only books a date as it's first tried" {
  rule = "by itself, the app only books a date as it's first tried"
  made = booked("ann", morning(3))
  var before = usual_state()
  expect broken_rule_in(before, "app", db => db.bookings.put("new", made)) == rule
  before.usual_tries.insert(("wednesdays", march(3)), :booked)
  expect broken_rule_in(before, "app", db => book_as_usual(edit db, made)) == rule
  expect broken_rule_in(before, "ann", db => db.bookings.put("new", made)) == ""
}
