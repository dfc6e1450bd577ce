// The rules about time away, which `State.rules` holds every change to. As in booking_rules.stet,
// the mutations make their own checks.
import ./booking_rules { Author, inside }
import ./state { State }

pub fn are_kept_by_the_office(before: State, after: State, author: Author) -> Bool {
  after.times_away.all_changes(before.times_away, (_, was, now) => author.is_office_for(was, now))
}

pub fn none_overlap(before: State, after: State) -> Bool {
  after.times_away.all_changes(before.times_away, (id, _, now) => {
    saved = now else return true
    theirs = after.times_away.all_with_key(it => it.vendor, saved.owner).to_list()
    theirs.all(((other_id, other)) => {
      other_id == id
        or inside(other).last_day < inside(saved).first_day
        or inside(saved).last_day < inside(other).first_day
    })
  })
}
