// The rules about time away, which `State.rules` holds every change to. As in booking_rules.stet,
// the mutations make their own checks.
import server/private_rows { Private }
import ./booking { Booking }
import ./booking_rules { Author, inside }
import ./state { State }
import ./usual_rules

pub fn are_kept_by_the_office(before: State, after: State, author: Author) -> Bool {
  after.times_away.all_changes(before.times_away, (_, was, now) => author.is_office_for(was, now))
}

pub fn none_overlap(before: State, after: State) -> Bool {
  after.times_away.all_changes(before.times_away, (id, _, now) => {
    saved = now else return true
    theirs = after.times_away.all_with_key(it => it.vendor, saved.owner).to_list()
    theirs.all(((other_id, other)) => {
      other_id == id
        or inside(other).last_day < inside(saved).first_day
        or inside(saved).last_day < inside(other).first_day
    })
  })
}

// Whether this booking is a usual shift's, and is marked as the time away that covers it says.
fn is_covered(db: State, made: Private<Booking>) -> Bool {
  (booking, usual) = (inside(made), usual_rules.usual_shift_of(db, made) else return false)
  theirs = db.times_away.all_with_key(it => it.vendor, made.owner).to_list()
  booking.attendance is :excused and theirs.any(((id, stored)) => {
    away = inside(stored)
    away.first_day <= booking.shift.date <= away.last_day
      and not usual.not_covered_by.has(id)
      and booking.is_released == away.releases_pitches
  })
}

pub fn only_covered_ones_start_marked(before: State, after: State) -> Bool {
  after.bookings.all_changes(before.bookings, (_, was, now) => {
    (none, some(made)) = (was, now) else return true
    inside(made).attendance is :unrecorded or is_covered(after, made)
  })
}

pub fn none_covers_what_a_vendor_adds(before: State, after: State, author: Author) -> Bool {
  after.usual_shifts.all_changes(before.usual_shifts, (_, was, now) => {
    added = now else return true
    theirs = before.times_away.all_with_key(it => it.vendor, added.owner).keys()
    author.is_office_for(was, now) or theirs.all(id => inside(added).not_covered_by.has(id))
  })
}
