// The office's record of who turned up.
import calls { Seen }
import server/backend { Staff, Tx }
import server/private_rows { Private }
import ./access
import ./access { Entry }
import ./booking { Attendance }
import ./state { State }

// What a booking said when someone decided on it. If a colleague has changed that since, the
// decision is refused.
pub data Mark { booking_id: Text, attendance: Attendance }

pub fn Mark.new(entry: Entry) -> Mark {
  Mark { booking_id: entry.id, attendance: entry.booking.attendance }
}

// Also corrects a mark, or clears one with `:unrecorded`.
export mutation record(
  staff: Staff,
  edit db: State,
  edit tx: Tx,
  seen: Seen<Mark>,
  attendance: Attendance,
) {
  var entry = access.booking(db, access.office(staff), seen.value.booking_id)
  seen.check_unchanged(Mark(entry))
  if attendance is :attended | :missed and not db.today(tx.now).has_started(entry.booking.shift) {
    fail calls.invalid("That shift hasn't started, so it can only be excused.")
  }

  entry.booking.attendance = attendance
  db.bookings.put(entry.id, Private(entry.vendor_id, entry.booking))
}
