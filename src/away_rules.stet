// The rules about time away, which `State.rules` holds every change to. As in booking_rules.stet,
// the mutations make their own checks.
import server/saved_state { Tx }
import ./away { TimesAway }
import ./booking { Booking }
import ./booking_rules { Author, inside }
import ./state { State }
import ./usual_rules
import ./usual_shift { UsualShift }

pub fn enforce(before: State, after: State, author: Author, edit tx: Tx) {
  office_gives_time = tx.keeps_rule(
    "only the office gives or ends time away, and never their own",
    are_kept_by_the_office(before, after, author),
  )
  proved require office_gives_time

  tx.guard_rule("a vendor's times away don't overlap", none_overlap(before, after))

  only_covered = tx.keeps_rule(
    "a new booking is unrecorded, unless time away covers it",
    only_covered_ones_start_marked(before, after),
  )
  proved require only_covered

  later_ones_left_out = tx.keeps_rule(
    "time away doesn't cover a usual shift that its vendor adds later",
    none_covers_what_a_vendor_adds(before, after, author),
  )
  proved require later_ones_left_out
}

fn are_kept_by_the_office(before: State, after: State, author: Author) -> Bool {
  after.times_away.all_changes(before.times_away, (_, was, now) => author.is_office_for(was, now))
}

fn none_overlap(before: State, after: State) -> Bool {
  after.times_away.all_changes(before.times_away, (id, _, now) => {
    saved = now else return true
    theirs = after.times_away.all_with_key(it => it.vendor, saved.owner).to_list()
    theirs.all(((other_id, other)) => {
      other_id == id
        or inside(other).last_day < inside(saved).first_day
        or inside(saved).last_day < inside(other).first_day
    })
  })
}

// Whether time away covers this booking of a usual shift, and it's marked as that says.
pub fn covers(times_away: TimesAway, vendor_id: Str, usual: UsualShift, booking: Booking) -> Bool {
  away_id = booking.excused_by else return false
  stored = times_away.get(away_id) else return false
  away = inside(stored)
  stored.owner == vendor_id
    and away.first_day <= booking.shift.date <= away.last_day
    and not usual.not_covered_by.has(away_id)
    and booking.attendance is :excused
    and booking.is_released == away.releases_pitches
}

fn only_covered_ones_start_marked(before: State, after: State) -> Bool {
  after.bookings.all_changes(before.bookings, (_, was, now) => {
    (none, some(made)) = (was, now) else return true
    inside(made).attendance is :unrecorded
      or (usual_rules.usual_shift_of(after, made) is some((_, usual))
        and covers(after.times_away, made.owner, usual, inside(made)))
  })
}

fn none_covers_what_a_vendor_adds(before: State, after: State, author: Author) -> Bool {
  after.usual_shifts.all_changes(before.usual_shifts, (_, was, now) => {
    added = now else return true
    theirs = before.times_away.all_with_key(it => it.vendor, added.owner).keys()
    author.is_office_for(was, now) or theirs.all(id => inside(added).not_covered_by.has(id))
  })
}
