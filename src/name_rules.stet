// The rules about names and badges, which `State.rules` holds every change to. They only look at a
// new one, since a book may have look-alikes from before these rules.
import ./names
import ./state { State }

pub fn new_pitch_names_differ(before: State, after: State) -> Bool {
  after.pitches.all_changes(before.pitches, (id, was, now) => {
    name = now?.name else return true
    if was?.name == name { return true }
    wanted = names.unspaced_key(name)
    after.pitches.all().keys().all(other_id => {
      other = after.pitches.get(other_id) else return true
      other_id == id or names.unspaced_key(other.name) != wanted
    })
  })
}

pub fn new_badges_differ(before: State, after: State) -> Bool {
  after.vendors.all_changes(before.vendors, (id, was, now) => {
    badge = now?.badge else return true
    if was?.badge == badge { return true }
    wanted = names.unspaced_key(badge)
    wanted.is_empty() or after.vendors.all().keys().all(other_id => {
      other = after.vendors.get(other_id) else return true
      other_id == id or names.unspaced_key(other.badge) != wanted
    })
  })
}
