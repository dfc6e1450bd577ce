// These tests break each rule on purpose, as booking_rules.tests does.
import server/private_rows { Private }
import ../share/shifts { march }
import ./away { TimeAway }
import ./booking_rules { broken_rule_in }
import ./usual_rules { usual_state }

fn away_from(
  first: Int,
  last: Int,
  vendor_id: Str = "ann",
  releases_pitches: Bool = false,
) -> Private<TimeAway> {
  Private(vendor_id, TimeAway { first_day: march(first), last_day: march(last), releases_pitches })
}

// Ann usually has the station on Wednesday mornings, and is away from the 4th to the 10th.
fn away_state() -> State {
  var db = usual_state()
  db.times_away.insert("hospital", away_from(4, 10))
  db
}

fn make_ann_the_clerk(edit db: State) {
  _ = db.vendors.update("ann", vendor => { vendor.account_id = "clerk's account" })
}

test "only the office gives or ends time away, and never their own" {
  rule = "only the office gives or ends time away, and never their own"
  (who, is_own) = (each("clerk", "ann", "bo", "app"), each(false, true))
  var before = away_state()
  if is_own { make_ann_the_clerk(edit before) }
  expected = if who == "clerk" and not is_own { "" } else { rule }
  expect broken_rule_in(before, who, db => db.times_away.put("new", away_from(20, 21))) == expected
  expect broken_rule_in(before, who, db => db.times_away.put("hospital", away_from(4, 20)))
    == expected
  expect broken_rule_in(before, who, db => db.times_away.remove("hospital")) == expected
}

test "a vendor's times away don't overlap" {
  rule = "a vendor's times away don't overlap"
  (given, expected) = each(
    (away_from(1, 3), ""),
    (away_from(11, 11), ""),
    (away_from(4, 10, "bo"), ""),
    (away_from(1, 4), rule),
    (away_from(10, 11), rule),
    (away_from(1, 20), rule),
  )
  expect broken_rule_in(away_state(), "clerk", db => db.times_away.put("new", given)) == expected
}
