// The rules about usual shifts, which `State.rules` holds every change to. As in
// booking_rules.stet, the mutations make their own checks.
import server/private_rows { Private }
import server/saved_state { Tx }
import ../share/shifts { Today }
import ./booking { Booking }
import ./booking_rules { Author, inside }
import ./state { State }
import ./usual_shift { UsualShift }

pub fn enforce(before: State, after: State, author: Author, today: Today, edit tx: Tx) {
  own_usual_shifts = tx.keeps_rule(
    "only its vendor or the office adds or removes a usual shift, and none is edited",
    are_kept_by_their_vendors(before, after, author),
  )
  proved require own_usual_shifts

  only_usual = tx.keeps_rule(
    "by itself, the app only books usual shifts that haven't started",
    not author.is_app or only_usual_ones_are_booked(before, after, today),
  )
  proved require only_usual

  tries_stay = tx.keeps_rule(
    "a usual shift never changes or forgets a try, until it's removed",
    tries_are_remembered(before, after),
  )
  proved require tries_stay

  tried_once = tx.keeps_rule(
    "by itself, the app only books a date as it's first tried",
    not author.is_app or only_first_tries_are_booked(before, after),
  )
  proved require tried_once
}

fn are_kept_by_their_vendors(before: State, after: State, author: Author) -> Bool {
  after.usual_shifts.all_changes(before.usual_shifts, (_, was, now) => match (was, now) {
    (none, some(row)) | (some(row), none) => author.is_office or author.vendor_id == row.owner
    else => false
  })
}

// The usual shift that this booking is one of the dates of, with its id.
pub fn usual_shift_of(db: State, made: Private<Booking>) -> (Text, UsualShift)? {
  claim every id: Text {
    if db.usual_shifts.row(id) is some(row)
        and row.owner == made.owner
        and inside(row).pitch_id == inside(made).pitch_id
        and inside(row).weekly == inside(made).shift.weekly() {
      result is some(found) and found.0 == id and identical(found.1, inside(row))
    }
  }

  booking = inside(made)
  (id, stored) =
    try db.usual_shifts.find(it => it.week, (made.owner, booking.shift.weekly().number()))
  if inside(stored).pitch_id == booking.pitch_id { (id, inside(stored)) } else { none }
}

fn only_usual_ones_are_booked(before: State, after: State, today: Today) -> Bool {
  after.bookings.all_changes(before.bookings, (_, was, now) => {
    (none, some(made)) = (was, now) else return false
    usual_shift_of(before, made) is not none and not today.has_started(inside(made).shift)
  })
}

// No date is safely in the past, since the clock that says so may be wrong.
fn tries_are_remembered(before: State, after: State) -> Bool {
  after.usual_tries.all_changes(before.usual_tries, (key, was, now) => {
    was is none or (now is none and not after.usual_shifts.has(key.0))
  })
}

fn only_first_tries_are_booked(before: State, after: State) -> Bool {
  after.bookings.all_changes(before.bookings, (_, was, now) => {
    (none, some(made)) = (was, now) else return true
    (id, _) = usual_shift_of(before, made) else return false
    key = (id, inside(made).shift.date)
    not before.usual_tries.has(key) and after.usual_tries.has(key)
  })
}
