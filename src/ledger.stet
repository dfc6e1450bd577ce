// What anyone's screen may need to know about other vendors' bookings. It all comes from indexes,
// so nothing here can look inside a booking.
import ../share/shifts { Shift }
import ./state { State }

pub fn is_taken(db: State, pitch_id: Str, shift: Shift) -> Bool {
  db.bookings.count_by(it => it.holder, (pitch_id, shift.number())) > 0
}

pub fn is_booked(db: State, vendor_id: Str, shift: Shift) -> Bool {
  db.bookings.count_by(it => it.diary, (vendor_id, shift.number())) > 0
}
