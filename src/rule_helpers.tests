// The helpers for tests that break a rule of `State.rules` on purpose. The mutations never do, so
// nothing else would notice if a rule were weakened or removed.
import server/private_rows { Private }
import server/saved_state
import ../share/shifts { Shift, Weekday, Weekly, march, morning }
import ./booking { Attendance, Booking }
import ./booking_rules { inside }
import ./roles { Role }
import ./state { Pitch, State, Vendor }
import ./usual_shift { UsualShift }

// It's 9:00 on 1 March. Ann attended at the station last week, so she is its regular. She has it
// now, and tomorrow morning too.
pub fn sample_state() -> State {
  var sample = State {}
  for id in ["ann", "bo"] {
    sample.vendors.insert(id, Vendor { name: "Someone", badge: "", account_id: "{id}'s account" })
  }

  for id in ["station", "market"] {
    sample.pitches.insert(id, Pitch { name: "Somewhere", area: "", note: "" })
  }

  sample.bookings.insert("last week", marked(-6, :attended))
  sample.bookings.insert("now", booked("ann", morning(1)))
  sample.bookings.insert("tomorrow", booked("ann", morning(2)))
  sample
}

// Returns the name of the rule that stops `who` from making this edit to the sample, or else "".
pub fn broken_rule(who: Str, make_edit: fn(edit State)) -> Text {
  broken_rule_in(sample_state(), who, make_edit)
}

// "office" is an admin, "clerk" is staff and "app" is a midnight round. Anyone else is a member.
pub fn broken_rule_in(before: State, who: Str, make_edit: fn(edit State)) -> Text {
  role = match who {
    "office" => Role.admin
    "clerk" => Role.staff
    else => Role.member
  }

  var after = copy before
  account_id: Text = if who == "app" { "" } else { "{who}'s account" }
  var tx = saved_state.fake_tx(account_id, march(1).start_of_day() + 9h, role.rank())
  make_edit(edit after)
  saved_state.run_rules(before, after, edit tx)
  if tx.broken_rule is some(rule) { "{rule.text()}" } else { "" }
}

// Links this account to Ann's record, in place of her own.
pub fn link_to_ann(edit db: State, who: Str) {
  _ = db.vendors.update("ann", vendor => { vendor.account_id = "{who}'s account" })
}

// ## Bookings

pub fn booked(vendor_id: Str, shift: Shift, pitch_id: Str = "station") -> Private<Booking> {
  Private(vendor_id, Booking { pitch_id, shift })
}

pub fn marked(day: Int, attendance: Attendance) -> Private<Booking> {
  Private("ann", Booking { pitch_id: "station", shift: morning(day), attendance })
}

// ## Usual shifts

pub fn anns(weekday: Weekday, not_covered_by: List<Text> = []) -> Private<UsualShift> {
  Private("ann", UsualShift {
    pitch_id: "station",
    weekly: Weekly { weekday, half: :morning },
    not_covered_by,
  })
}

// Ann usually has the station on Wednesday mornings, of which the next is the 3rd.
pub fn usual_state() -> State {
  var db = sample_state()
  db.usual_shifts.insert("wednesdays", anns(:wednesday))
  db
}

// Saves a booking as a round does, with a try for each usual shift that it may be a date of.
pub fn book_as_usual(edit db: State, made: Private<Booking>) {
  db.bookings.put("new", made)
  for id in db.usual_shifts.all().keys() {
    db.usual_tries.put((id, inside(made).shift.date), :booked)
  }
}
