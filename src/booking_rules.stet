// The rules about how bookings may change, which `State.rules` holds every change to. The mutations
// make their own checks, so a slip in one of those can't also loosen a rule.
import server/private_rows { Private }
import ../share/shifts { Today }
import ./booking { Booking }
import ./state { State }

// Only `State.rules` may reach this, as main.stet claims.
fn inside(stored: Private<Booking>) -> Booking {
  stored.read(private_rows.read_as(stored.owner)) else never
}

pub fn are_all_own(before: State, after: State, account_id: Str) -> Bool {
  own_id = before.vendor_id_of(account_id)
  after.bookings.all_changes(before.bookings, (_, was, now) => {
    (was is none or was?.owner == own_id) and (now is none or now?.owner == own_id)
  })
}

pub fn none_moves(before: State, after: State) -> Bool {
  after.bookings.all_changes(before.bookings, (_, was, now) => {
    (some(from), some(to)) = (was, now) else return true
    from.owner == to.owner
      and inside(from).pitch_id == inside(to).pitch_id
      and inside(from).shift == inside(to).shift
  })
}

pub fn are_in_time(before: State, after: State, today: Today) -> Bool {
  after.bookings.all_changes(before.bookings, (_, was, now) => match (was, now) {
    (none, some(made)) => not today.has_ended(inside(made).shift)
    (some(canceled), none) => not today.has_started(inside(canceled).shift)
    else => true
  })
}

pub fn none_is_too_early(before: State, after: State, today: Today) -> Bool {
  after.bookings.all_changes(before.bookings, (_, was, now) => {
    (none, some(made)) = (was, now) else return true
    today.days_until(inside(made).shift) <= before.periods.open_days
  })
}

pub fn have_one_vendor_each(before: State, after: State) -> Bool {
  after.bookings.all_changes(before.bookings, (_, was, now) => {
    (none, some(made)) = (was, now) else return true
    booking = inside(made)
    after.bookings.count_by(it => it.holder, (booking.pitch_id, booking.shift.number())) <= 1
      and after.bookings.count_by(it => it.diary, (made.owner, booking.shift.number())) <= 1
  })
}
