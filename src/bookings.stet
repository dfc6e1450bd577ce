// Booking a shift and canceling one. A vendor does these for themselves, and the office for anyone.
import calls
import server/backend { Tx, User }
import server/private_rows { Private }
import ../share/shifts { Shift, days_after, short_date }
import ./access
import ./access { Viewer }
import ./booking { Booking }
import ./ledger
import ./state { State }

// Returns the booking's id.
export mutation book(
  _: User,
  edit db: State,
  edit tx: Tx,
  pitch_id: Text,
  shift: Shift,
  vendor_id: Text,
) -> Text {
  check_can_book(db, access.author(db, tx), tx.now, pitch_id, shift, vendor_id)
  id = tx.new_id()
  db.bookings.insert(id, Private(vendor_id, Booking { pitch_id, shift }))
  id
}

fn check_can_book(
  db: State,
  asking: Viewer,
  now: Moment,
  pitch_id: Str,
  shift: Shift,
  vendor_id: Str,
) {
  (vendor, pitch) = (access.vendor(db, asking, vendor_id), access.pitch(db, pitch_id))
  if vendor.has_left {
    fail calls.invalid("{vendor.name} is down as having left, so can't be booked.")
  }

  if pitch.is_closed {
    fail calls.invalid("{pitch.name} is closed, so it can't be booked.")
  }

  today = db.today(now)
  if today.has_ended(shift) and not asking.is_office { fail calls.invalid("That shift is over.") }

  // The office may fill in a shift that someone worked without booking, as long as it would count.
  if today.days_until(shift) <= -db.periods.recent_days {
    fail calls.invalid("That shift is too long ago to count.")
  }

  is_regular = ledger.regular_of(db, pitch_id, today) == vendor_id
  reach = db.periods.reach(is_regular)
  if today.days_until(shift) > reach {
    opens = short_date(days_after(shift.date, -reach))
    why = if is_regular { "" } else { " Only the regular can book it sooner." }
    fail calls.invalid("That shift opens to {vendor.name} on {opens}.{why}")
  }

  if ledger.is_booked(db, vendor_id, shift) {
    fail calls.invalid("{vendor.name} already has a booking for that {shift.half.name}.")
  }

  if ledger.is_taken(db, pitch_id, shift) {
    fail calls.invalid("Someone else has booked that shift.")
  }
}

// A booking never moves, so its id says exactly what the person chose to cancel.
export mutation cancel(_: User, edit db: State, edit tx: Tx, booking_id: Text) {
  author = access.author(db, tx)
  booking = access.booking(db, author, booking_id).booking
  if access.cancel_refusal(author, booking, db.today(tx.now)) is some(reason) {
    fail calls.invalid(reason)
  }

  db.bookings.remove(booking_id)
}
