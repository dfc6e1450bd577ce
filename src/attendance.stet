// The office's record of who turned up.
import calls { Seen }
import server/backend { Staff, Tx }
import ./access
import ./access { Entry }
import ./booking { Attendance }
import ./ledger
import ./state { State }

// What a booking said when someone decided on it. If a colleague or the vendor has changed that
// since, the decision is refused. `reason` is the vendor's, if they've ever asked to be excused.
pub data Mark {
  booking_id: Text,
  attendance: Attendance,
  reason: Text? = none,
  is_asking: Bool = false,
  is_released: Bool = false,
}

pub fn Mark.new(entry: Entry) -> Mark {
  Mark {
    booking_id: entry.id,
    attendance: entry.booking.attendance,
    reason: entry.booking.request?.reason,
    is_asking: entry.booking.is_asking(),
    is_released: entry.booking.is_released,
  }
}

// Also corrects a mark, or clears one with `:unrecorded`.
export mutation record(
  _: Staff,
  edit db: State,
  edit tx: Tx,
  seen: Seen<Mark>,
  attendance: Attendance,
) {
  var entry = access.booking_to_manage(db, access.author(db, tx), seen.value.booking_id)
  seen.check_unchanged(Mark(entry))
  if attendance is :attended | :missed and not db.today(tx.now).has_started(entry.booking.shift) {
    fail calls.invalid("That shift hasn't started, so it can only be excused.")
  }

  was_released = entry.booking.is_released
  entry.booking.record(attendance)
  takes_pitch_back = was_released and not entry.booking.is_released
  if takes_pitch_back and ledger.is_taken(db, entry.booking.pitch_id, entry.booking.shift) {
    fail calls.invalid(
      "Someone else now has the pitch for that shift, so it has to stay an absence or be canceled."
    )
  }

  access.save(edit db, entry)
}

// Marks all of the listed shifts attended, or else none. It's refused unless each is still as the
// office saw it, has started, is unrecorded, and has no request waiting.
export mutation mark_rest(_: Staff, edit db: State, edit tx: Tx, listed: Seen<List<Mark>>) {
  (author, today) = (access.author(db, tx), db.today(tx.now))
  var entries = List<Entry>()
  for seen in listed.value {
    if not db.bookings.has(seen.booking_id) { continue }
    entry = access.booking_to_manage(db, author, seen.booking_id)
    is_due = entry.booking.attendance is :unrecorded and today.has_started(entry.booking.shift)
    if is_due and not entry.booking.is_asking() { entries.push(entry) }
  }

  // A shift that was passed over above makes the two lists differ.
  listed.check_unchanged(entries.map(entry => Mark(entry)))
  for edit entry in entries {
    entry.booking.record(:attended)
    access.save(edit db, entry)
  }
}

// Lets someone else have an absent vendor's pitch for that shift. Recording an absence doesn't do
// this by itself, since other vendors would see the pitch open up.
export mutation release(_: Staff, edit db: State, edit tx: Tx, seen: Seen<Mark>) {
  var entry = access.booking_to_manage(db, access.author(db, tx), seen.value.booking_id)
  seen.check_unchanged(Mark(entry))
  if entry.booking.attendance is :unrecorded | :attended {
    fail calls.invalid("Only a missed or excused shift can be given to someone else.")
  }

  entry.booking.is_released = true
  access.save(edit db, entry)
}

// Takes a released shift off its vendor's record, as when they're back early and want another
// pitch. Clearing the mark first won't do, since that takes the pitch back from any stand-in.
export mutation cancel_released(_: Staff, edit db: State, edit tx: Tx, seen: Seen<Mark>) {
  entry = access.booking_to_manage(db, access.author(db, tx), seen.value.booking_id)
  seen.check_unchanged(Mark(entry))
  if not entry.booking.is_released { fail calls.invalid("That pitch hasn't been released.") }
  db.bookings.remove(entry.id)
}
