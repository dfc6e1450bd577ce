// A vendor asks to be excused from a shift, and the office answers. It says yes by recording the
// shift as excused.
import calls { Seen }
import server/backend { Now, Staff, Tx, User }
import ./access
import ./attendance { Mark }
import ./booking { Reason, Request }
import ./records
import ./records { BookingRow }
import ./state { State }

export mutation ask(_: User, edit db: State, edit tx: Tx, booking_id: Text, reason: Reason) {
  author = access.author(db, tx)
  var entry = access.booking(db, author, booking_id)
  if access.request_refusal(db, author, entry, db.today(tx.now)) is some(why) {
    fail calls.invalid(why)
  }

  entry.booking.request = Request { reason, is_answered: false }
  access.save(edit db, entry)
}

// The requests that are waiting for an answer, in the order of their shifts.
export query waiting(staff: Staff, db: State, now: Now) -> List<BookingRow> {
  records.rows(
    db,
    access.office(db, staff),
    db.today(now),
    db.bookings.all_by(it => it.asked).keys(),
  )
}

export mutation decline(_: Staff, edit db: State, edit tx: Tx, seen: Seen<Mark>) {
  var entry = access.booking_to_manage(db, access.author(db, tx), seen.value.booking_id)
  seen.check_unchanged(Mark(entry))
  entry.booking.decline_request()
  access.save(edit db, entry)
}
