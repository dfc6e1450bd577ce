// Booking a shift and canceling one. A vendor does these for themselves, and the office for anyone.
import calls
import server/backend { Tx, User }
import server/private_rows { Private }
import ../share/shifts { Shift, days_after, short_date }
import ./access
import ./access { Viewer }
import ./booking { Booking }
import ./booking_rules
import ./ledger
import ./state { State }

// Returns the booking's id.
export mutation book(
  _: User,
  edit db: State,
  edit tx: Tx,
  pitch_id: Text,
  shift: Shift,
  vendor_id: Text,
) -> Text {
  check_can_book(db, access.author(db, tx), tx.now, pitch_id, shift, vendor_id)
  id = tx.new_id()
  db.bookings.insert(id, Private(vendor_id, Booking { pitch_id, shift }))
  id
}

pub fn can_book(
  db: State,
  asking: Viewer,
  now: Moment,
  pitch_id: Str,
  shift: Shift,
  vendor_id: Str,
) -> Bool {
  check_can_book(db, asking, now, pitch_id, shift, vendor_id) catch _ { return false }
  true
}

fn check_can_book(
  db: State,
  asking: Viewer,
  now: Moment,
  pitch_id: Str,
  shift: Shift,
  vendor_id: Str,
) {
  // `State.rules` would pass a server that refused everything, so this also says what's accepted.
  spec local = db.today(now)
  spec days = local.days_until(shift)
  spec is_allowed = if asking.vendor_id == vendor_id {
    not local.has_ended(shift)
  } else {
    asking.is_office
  }

  spec can_be_worked =
    db.vendors.row(vendor_id)?.has_left == false and db.pitches.row(pitch_id)?.is_closed == false
  spec is_in_reach = -db.periods.recent_days < days <= db.periods.regular_days
    and (days <= db.periods.open_days or ledger.regular_of(db, pitch_id, local) == vendor_id)
  spec is_free =
    not ledger.is_booked(db, vendor_id, shift) and not ledger.is_taken(db, pitch_id, shift)
  claim succeeds == (is_allowed and can_be_worked and is_in_reach and is_free)

  (vendor, pitch) = (access.vendor(db, asking, vendor_id), access.pitch(db, pitch_id))
  if vendor.has_left {
    fail calls.invalid("{vendor.name} is down as having left, so can't be booked.")
  }

  if pitch.is_closed {
    fail calls.invalid("{pitch.name} is closed, so it can't be booked.")
  }

  today = db.today(now)
  if today.has_ended(shift) { access.check_can_book_past(asking, vendor_id) }

  // The office may fill in a shift that someone worked without booking, as long as it would count.
  if db.periods.is_too_long_ago(today, shift) {
    fail calls.invalid("That shift is too long ago to count.")
  }

  is_regular = ledger.regular_of(db, pitch_id, today) == vendor_id
  reach = db.periods.reach(is_regular)
  if today.days_until(shift) > reach {
    opens = short_date(days_after(shift.date, -reach))
    why = if is_regular { "" } else { " Only the regular can book it sooner." }
    fail calls.invalid("That shift opens to {vendor.name} on {opens}.{why}")
  }

  if ledger.is_booked(db, vendor_id, shift) {
    fail calls.invalid("{vendor.name} already has a booking for that {shift.half.name}.")
  }

  if ledger.is_taken(db, pitch_id, shift) {
    fail calls.invalid("Someone else has booked that shift.")
  }
}

// A booking never moves, so its id says exactly what the person chose to cancel.
export mutation cancel(_: User, edit db: State, edit tx: Tx, booking_id: Text) {
  claim succeeds == can_cancel(old db, access.author(old db, old tx), old tx.now, booking_id)
  claim if succeeds { db.bookings.row(booking_id) is none }
  claim db.bookings.differs_only_at(old db.bookings, booking_id)

  author = access.author(db, tx)
  entry = access.booking(db, author, booking_id)
  if access.cancel_refusal(author, entry, db.today(tx.now)) is some(refusal) { fail refusal }
  db.bookings.remove(booking_id)
}

spec fn can_cancel(db: State, asking: Viewer, now: Moment, booking_id: Text) -> Bool {
  stored = db.bookings.row(booking_id) else return false
  saved = booking_rules.inside(stored)
  is_ahead = not db.today(now).has_started(saved.shift)
  is_allowed = if asking.vendor_id == stored.owner { is_ahead } else { asking.is_office }
  saved.attendance is :unrecorded and is_allowed
}
