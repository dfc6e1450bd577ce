// The office's record of who turned up.
import calls { Seen }
import server/backend { Staff, Tx }
import ./access
import ./access { Entry }
import ./booking { Attendance }
import ./state { State }

// What a booking said when someone decided on it. If a colleague or the vendor has changed that
// since, the decision is refused. `reason` is the vendor's, if they've ever asked to be excused.
pub data Mark {
  booking_id: Text,
  attendance: Attendance,
  reason: Text? = none,
  is_asking: Bool = false,
}

pub fn Mark.new(entry: Entry) -> Mark {
  Mark {
    booking_id: entry.id,
    attendance: entry.booking.attendance,
    reason: entry.booking.request?.reason,
    is_asking: entry.booking.is_asking(),
  }
}

// Also corrects a mark, or clears one with `:unrecorded`.
export mutation record(
  staff: Staff,
  edit db: State,
  edit tx: Tx,
  seen: Seen<Mark>,
  attendance: Attendance,
) {
  var entry = access.booking(db, access.office(staff), seen.value.booking_id)
  seen.check_unchanged(Mark(entry))
  if attendance is :attended | :missed and not db.today(tx.now).has_started(entry.booking.shift) {
    fail calls.invalid("That shift hasn't started, so it can only be excused.")
  }

  entry.booking.record(attendance)
  access.save(edit db, entry)
}
