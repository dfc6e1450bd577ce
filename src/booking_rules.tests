// These tests break each rule on purpose. The mutations never do, so nothing else would notice if a
// rule were weakened.
import server/saved_state
import ../share/shifts { Shift, afternoon, march, morning }
import ./roles { Role }
import ./state { Vendor }

fn booked(vendor_id: Str, shift: Shift, pitch_id: Str = "station") -> Private<Booking> {
  Private(vendor_id, Booking { pitch_id, shift })
}

// It's 9:00 on 1 March. Ann is on the station now, and has booked it for tomorrow morning too.
fn sample_state() -> State {
  var sample = State {}
  for id in ["ann", "bo"] {
    sample.vendors.insert(id, Vendor { name: "Someone", badge: "", account_id: "{id}'s account" })
  }

  sample.bookings.insert("now", booked("ann", morning(1)))
  sample.bookings.insert("tomorrow", booked("ann", morning(2)))
  sample
}

// Returns the name of the rule that stops `who` from making this edit to the sample, or else "".
fn broken_rule(who: Str, make_edit: fn(edit State)) -> Text {
  role = if who == "office" { Role.admin } else { Role.member }
  before = sample_state()
  var after = copy before
  var tx = saved_state.fake_tx("{who}'s account", march(1).start_of_day() + 9h, role.rank())
  make_edit(edit after)
  saved_state.run_rules(before, after, edit tx)
  if tx.broken_rule is some(rule) { "{rule.text()}" } else { "" }
}

fn adding(who: Str, stored: Private<Booking>) -> Text {
  broken_rule(who, db => db.bookings.put("new", stored))
}

test "a vendor changes only their own bookings" {
  rule = "a vendor changes only their own bookings"
  expect adding(each("ann", "office"), booked("ann", morning(3))) == ""
  expect adding(each("bo", "stranger"), booked("ann", morning(3))) == rule
  expect broken_rule("bo", db => db.bookings.remove("tomorrow")) == rule
}

test "a vendor can't book a shift that's over, or cancel one that has started" {
  rule = "a vendor can't book a shift that's over, or cancel one that has started"
  expect adding("bo", booked("bo", afternoon(0))) == rule
  expect adding("office", booked("bo", afternoon(0))) == ""
  expect broken_rule("ann", db => db.bookings.remove("now")) == rule
  expect broken_rule("ann", db => db.bookings.remove("tomorrow")) == ""
}

test "nobody books early" {
  expect adding("bo", booked("bo", afternoon(8))) == ""
  expect adding(each("bo", "office"), booked("bo", morning(9))) == "nobody books early"
}

test "a booking never moves" {
  moved =
    each(booked("bo", morning(2)), booked("ann", morning(3)), booked("ann", morning(2), "market"))
  expect broken_rule("office", db => db.bookings.put("tomorrow", moved)) == "a booking never moves"
}

test "neither a pitch nor a vendor is booked twice for one shift" {
  clashing = each(booked("bo", morning(2)), booked("ann", morning(2), "market"))
  expect adding("office", clashing) == "neither a pitch nor a vendor is booked twice for one shift"
}
