// The rules about usual shifts, which `State.rules` holds every change to. As in
// booking_rules.stet, the mutations make their own checks.
import server/private_rows { Private }
import ../share/shifts { Today }
import ./booking { Booking }
import ./booking_rules { Author, inside }
import ./state { State }
import ./usual_shift { UsualShift }

pub fn are_kept_by_their_vendors(before: State, after: State, author: Author) -> Bool {
  after.usual_shifts.all_changes(before.usual_shifts, (_, was, now) => match (was, now) {
    (none, some(row)) | (some(row), none) => author.is_office or author.vendor_id == row.owner
    else => false
  })
}

// The usual shift that this booking is one of the dates of, with its id.
pub fn usual_shift_of(db: State, made: Private<Booking>) -> (Text, UsualShift)? {
  claim every id: Text {
    if db.usual_shifts.row(id) is some(row)
        and row.owner == made.owner
        and inside(row).pitch_id == inside(made).pitch_id
        and inside(row).weekly == inside(made).shift.weekly() {
      result is some(found) and found.0 == id and identical(found.1, inside(row))
    }
  }

  booking = inside(made)
  (id, stored) =
    try db.usual_shifts.find(it => it.week, (made.owner, booking.shift.weekly().number()))
  if inside(stored).pitch_id == booking.pitch_id { (id, inside(stored)) } else { none }
}

pub fn only_usual_ones_are_booked(before: State, after: State, today: Today) -> Bool {
  after.bookings.all_changes(before.bookings, (_, was, now) => {
    (none, some(made)) = (was, now) else return false
    usual_shift_of(before, made) is not none and not today.has_started(inside(made).shift)
  })
}

// No date is safely in the past, since the clock that says so may be wrong.
pub fn tries_are_remembered(before: State, after: State) -> Bool {
  after.usual_tries.all_changes(before.usual_tries, (key, was, now) => {
    was is none or (now is none and not after.usual_shifts.has(key.0))
  })
}

pub fn only_first_tries_are_booked(before: State, after: State) -> Bool {
  after.bookings.all_changes(before.bookings, (_, was, now) => {
    (none, some(made)) = (was, now) else return true
    (id, _) = usual_shift_of(before, made) else return false
    key = (id, inside(made).shift.date)
    not before.usual_tries.has(key) and after.usual_tries.has(key)
  })
}
