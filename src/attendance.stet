// The office's record of who turned up.
import calls { CallError, Seen }
import server/backend { Staff, Tx }
import server/private_rows { Private }
import ./access
import ./access { Entry, Viewer }
import ./booking { Attendance, Booking, Bookings }
import ./booking_rules
import ./ledger
import ./state { State }

// What a booking said when someone decided on it. If a colleague or the vendor has changed that
// since, the decision is refused. `reason` is the vendor's, if they've ever asked to be excused.
pub data Mark {
  booking_id: Text,
  attendance: Attendance,
  reason: Text? = none,
  is_asking: Bool = false,
  is_released: Bool = false,
}

pub fn Mark.new(entry: Entry) -> Mark {
  Mark {
    booking_id: entry.id,
    attendance: entry.booking.attendance,
    reason: entry.booking.request?.reason,
    is_asking: entry.booking.is_asking(),
    is_released: entry.booking.is_released,
  }
}

// Also corrects a mark, or clears one with `:unrecorded`.
export mutation record(
  _: Staff,
  edit db: State,
  edit tx: Tx,
  seen: Seen<Mark>,
  attendance: Attendance,
) {
  var entry = access.booking_to_manage(db, access.author(db, tx), seen.value.booking_id)
  seen.check_unchanged(Mark(entry))
  if attendance is :attended | :missed and not db.today(tx.now).has_started(entry.booking.shift) {
    fail calls.invalid("That shift hasn't started, so it can only be excused.")
  }

  was_released = entry.booking.is_released
  entry.booking.record(attendance)
  takes_pitch_back = was_released and not entry.booking.is_released
  if takes_pitch_back and ledger.is_taken(db, entry.booking.pitch_id, entry.booking.shift) {
    fail calls.invalid(
      "Someone else now has the pitch for that shift, so it has to stay an absence or be canceled."
    )
  }

  access.save(edit db, entry)
}

// Marks all of the listed shifts attended, or else none. It's refused unless each is still as the
// office saw it, has started, is unrecorded, and has no request waiting.
export mutation mark_rest(_: Staff, edit db: State, edit tx: Tx, listed: Seen<List<Mark>>) {
  spec asking = access.author(old db, old tx)
  claim succeeds == (every seen in listed.value { can_be_marked(old db, asking, old tx.now, seen) })
  claim if fails { identical(db.bookings, old db.bookings) }
  claim if succeeds {
    every id: Text {
      is_attended_if_listed(listed.value, old db.bookings, db.bookings, id)
    }
  }

  // Whatever the list says, no mark is changed and no request goes unanswered.
  claim every id: Text {
    if (old db).bookings.row(id) is some(was) and must_stay(booking_rules.inside(was)) {
      identical(db.bookings.row(id), some(was))
    }
  }

  (author, today) = (access.author(db, tx), db.today(tx.now))
  for seen in listed.value {
    if not db.bookings.has(seen.booking_id) { fail list_has_changed() }
    entry = access.booking_to_manage(db, author, seen.booking_id)
    is_due = seen.attendance is :unrecorded and today.has_started(entry.booking.shift)
    if Mark(entry) != seen or not is_due or seen.is_asking { fail list_has_changed() }
  }

  attend_each(edit db.bookings, author, listed.value)
}

spec fn can_be_marked(db: State, asking: Viewer, now: Moment, seen: Mark) -> Bool {
  stored = db.bookings.row(seen.booking_id) else return false
  booking = booking_rules.inside(stored)
  is_as_seen = seen == Mark {
    booking_id: seen.booking_id,
    attendance: :unrecorded,
    reason: booking.request?.reason,
  }

  asking.is_office
    and asking.vendor_id != stored.owner
    and booking.attendance is :unrecorded
    and booking.request?.is_answered != false
    and db.today(now).has_started(booking.shift)
    and is_as_seen
}

spec fn must_stay(booking: Booking) -> Bool {
  booking.attendance is not :unrecorded or booking.request?.is_answered == false
}

// The page answers this code with a new list.
fn list_has_changed() -> CallError {
  calls.invalid("A listed shift has changed, so nothing was saved.").with_code("changed_elsewhere")
}

fn attend_each(edit bookings: Bookings, viewer: Viewer, marks: [Mark]) {
  // The proofs of `mark_rest` and `State.rules` rest on these.
  claim bookings.has_same_origin(old bookings)
  claim every id: Text { is_attended_if_listed(marks, old bookings, bookings, id) }

  spec before = bookings
  for done, mark in marks {
    invariant every id: Text { is_attended_if_listed(marks[..done], before, bookings, id) }

    stored = bookings.get(mark.booking_id) else panic("each has been checked")
    var booking = access.look_inside(viewer, stored) else panic("the office sees every booking")
    booking.record(:attended)
    bookings.put(mark.booking_id, Private(stored.owner, booking))
  }
}

spec fn is_attended_if_listed(marks: [Mark], before: Bookings, after: Bookings, id: Text) -> Bool {
  (was, now) = (before.row(id), after.row(id))
  if every mark in marks { mark.booking_id != id } { return identical(was, now) }
  (some(old_row), some(new_row)) = (was, now) else return false
  (from, to) = (booking_rules.inside(old_row), booking_rules.inside(new_row))
  old_row.owner == new_row.owner
    and (to.pitch_id, to.shift, to.request) == (from.pitch_id, from.shift, from.request)
    and to.attendance is :attended
}

// Lets someone else have an absent vendor's pitch for that shift. Recording an absence doesn't do
// this by itself, since other vendors would see the pitch open up.
export mutation release(_: Staff, edit db: State, edit tx: Tx, seen: Seen<Mark>) {
  var entry = access.booking_to_manage(db, access.author(db, tx), seen.value.booking_id)
  seen.check_unchanged(Mark(entry))
  if entry.booking.attendance is :unrecorded | :attended {
    fail calls.invalid("Only a missed or excused shift can be given to someone else.")
  }

  entry.booking.is_released = true
  access.save(edit db, entry)
}

// Takes a released shift off its vendor's record, as when they're back early and want another
// pitch. Clearing the mark first won't do, since that takes the pitch back from any stand-in.
export mutation cancel_released(_: Staff, edit db: State, edit tx: Tx, seen: Seen<Mark>) {
  entry = access.booking_to_manage(db, access.author(db, tx), seen.value.booking_id)
  seen.check_unchanged(Mark(entry))
  if not entry.booking.is_released { fail calls.invalid("That pitch hasn't been released.") }
  db.bookings.remove(entry.id)
}
