// These tests break each rule on purpose.
import ../share/shifts { morning }
import ./rule_helpers { broken_rule, broken_rule_in, marked, sample_state }

test "only the office records attendance" {
  rule = "only the office records attendance, and never their own"
  attendance = each(Attendance.attended, Attendance.missed, Attendance.excused)
  expect broken_rule("office", db => db.bookings.put("now", marked(1, attendance))) == ""
  expect broken_rule("ann", db => db.bookings.put("now", marked(1, attendance))) == rule
  expect broken_rule("ann", db => db.bookings.put("new", marked(3, :excused))) == rule
}

test "nobody has attended or missed a shift before it starts" {
  early = marked(2, each(Attendance.attended, Attendance.missed))
  expect broken_rule("office", db => db.bookings.put("tomorrow", early))
    == "nobody has attended or missed a shift before it starts"
  expect broken_rule("office", db => db.bookings.put("tomorrow", marked(2, :excused))) == ""
}

test "a recorded shift isn't canceled unless its pitch was released, and then only by the office" {
  rule = "a recorded shift isn't canceled unless its pitch was released"
  expect broken_rule("office", db => db.bookings.remove("last week")) == rule

  is_released = each(false, true)
  var before = sample_state()
  excused = Booking { pitch_id: "station", shift: morning(2), attendance: :excused, is_released }
  before.bookings.put("tomorrow", Private("ann", excused))
  expect broken_rule_in(before, "clerk", db => db.bookings.remove("tomorrow"))
    == (if is_released { "" } else { rule })
  expect broken_rule_in(before, "ann", db => db.bookings.remove("tomorrow"))
    == "only the office records attendance, and never their own"
}

// Returns the rule that stops `who` from changing Ann's booking for tomorrow like this, or else "".
fn changing(who: Str, from: Booking, to: Booking) -> Text {
  var before = sample_state()
  before.bookings.put("tomorrow", Private("ann", from))
  broken_rule_in(before, who, db => db.bookings.put("tomorrow", Private("ann", to)))
}

test "only the office releases a pitch, or takes one back" {
  held = Booking { pitch_id: "station", shift: morning(2), attendance: :excused }
  released = Booking { ..held, is_released: true }
  (from, to) = each((held, released), (released, held))
  expect changing("clerk", from, to) == ""
  expect changing("ann", from, to)
    == "only the office releases a pitch or takes one back, and never their own"
}

test "only the office answers a request" {
  plain = Booking { pitch_id: "station", shift: morning(2) }
  asking = Booking { ..plain, request: Request { reason: "Flu", is_answered: false } }
  declined = Booking { ..plain, request: Request { reason: "Flu", is_answered: true } }
  for (from, to) in [(asking, declined), (plain, declined), (asking, plain), (declined, plain)] {
    expect changing("ann", from, to) == "only the office answers a request, and never their own"
  }

  expect changing("clerk", asking, declined) == ""
  expect changing("ann", each(plain, declined), asking) == ""
}

test "a mark leaves a request as it was" {
  asking = Booking {
    pitch_id: "station",
    shift: morning(2),
    request: Request { reason: "Flu", is_answered: false },
  }

  excused = Booking { ..asking, attendance: :excused }
  expect changing("clerk", asking, excused) == ""
  for request in [none, some(Request { reason: "Flu", is_answered: true })] {
    expect changing("clerk", asking, Booking { ..excused, request })
      == "a mark leaves a request as it was"
  }
}
