// These tests break each rule on purpose.
import server/private_rows { Private }
import ../share/shifts { march, morning }
import ./away { TimeAway }
import ./rule_helpers { anns, book_as_usual, broken_rule_in, link_to_ann, usual_state }

fn away_from(
  first: Int,
  last: Int,
  vendor_id: Str = "ann",
  releases_pitches: Bool = false,
) -> Private<TimeAway> {
  Private(vendor_id, TimeAway { first_day: march(first), last_day: march(last), releases_pitches })
}

// Ann usually has the station on Wednesday mornings, and is away from the 4th to the 10th.
fn away_state() -> State {
  var db = usual_state()
  db.times_away.insert("hospital", away_from(4, 10))
  db
}

test "only the office gives or ends time away, and never their own" {
  rule = "only the office gives or ends time away, and never their own"
  (who, is_own) = (each("clerk", "ann", "bo", "app"), each(false, true))
  var before = away_state()
  if is_own { link_to_ann(edit before, "clerk") }
  expected = if who == "clerk" and not is_own { "" } else { rule }
  expect broken_rule_in(before, who, db => db.times_away.put("new", away_from(20, 21))) == expected
  expect broken_rule_in(before, who, db => db.times_away.put("hospital", away_from(4, 20)))
    == expected
  expect broken_rule_in(before, who, db => db.times_away.remove("hospital")) == expected
}

test "a vendor's times away don't overlap" {
  rule = "a vendor's times away don't overlap"
  (given, expected) = each(
    (away_from(1, 3), ""),
    (away_from(11, 11), ""),
    (away_from(4, 10, "bo"), ""),
    (away_from(1, 4), rule),
    (away_from(10, 11), rule),
    (away_from(1, 20), rule),
  )
  expect broken_rule_in(away_state(), "clerk", db => db.times_away.put("new", given)) == expected
}

fn excused(
  day: Int,
  pitch_id: Str = "station",
  is_released: Bool = false,
  by: Str = "hospital",
) -> Private<Booking> {
  Private("ann", Booking {
    pitch_id,
    shift: morning(day),
    attendance: :excused,
    is_released,
    excused_by: by,
  })
}

test "a new booking is unrecorded, unless time away covers it" {
  rule = "a new booking is unrecorded, unless time away covers it"
  var before = away_state()
  before.usual_shifts.insert("thursdays", anns(:thursday))
  before.usual_shifts.insert("fridays", anns(:friday, ["hospital"]))
  before.times_away.insert("holiday", away_from(12, 12, releases_pitches: true))
  before.times_away.insert("bo's", away_from(1, 20, "bo"))
  (made, expected) = each(
    (excused(4), ""),
    (excused(10), ""),
    (excused(12, is_released: true, by: "holiday"), ""),
    (excused(3), rule),
    (excused(11), rule),
    (excused(5), rule),
    (excused(10, is_released: true), rule),
    (excused(12, by: "holiday"), rule),
    (excused(4, by: "bo's"), rule),
    (excused(4, by: "nothing"), rule),
  )
  expect broken_rule_in(before, each("app", "clerk"), db => book_as_usual(edit db, made))
    == expected
}

test "time away covers no new booking that isn't a usual shift's" {
  var before = away_state()
  before.usual_shifts.insert("thursdays", anns(:thursday))
  made = each(excused(6), excused(4, "market"))
  expect broken_rule_in(before, "clerk", db => db.bookings.put("new", made))
    == "a new booking is unrecorded, unless time away covers it"
}

test "a vendor can't make their own booking an excused one, even during time away" {
  expect broken_rule_in(away_state(), "ann", db => db.bookings.put("new", excused(10)))
    == "only the office records attendance, and never their own"
}

test "time away doesn't cover a usual shift that its vendor adds later" {
  rule = "time away doesn't cover a usual shift that its vendor adds later"
  (who, is_own) = each(("clerk", false), ("clerk", true), ("ann", true))
  var before = away_state()
  if who == "clerk" and is_own { link_to_ann(edit before, "clerk") }
  expect broken_rule_in(before, who, db => db.usual_shifts.put("new", anns(:friday, ["hospital"])))
    == ""
  expect broken_rule_in(before, who, db => db.usual_shifts.put("new", anns(:friday)))
    == (if is_own { rule } else { "" })
}
