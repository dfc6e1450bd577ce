// The rules about names and badges, which `State.rules` holds every change to. They only look at a
// new one, since a book may have look-alikes from before these rules.
import server/saved_state { Tx }
import ./names
import ./state { State }

pub fn enforce(before: State, after: State, edit tx: Tx) {
  names_differ = tx.keeps_rule(
    "a pitch's new name differs from the others by more than spacing",
    new_pitch_names_differ(before, after),
  )
  proved require names_differ

  badges_differ = tx.keeps_rule(
    "a new badge differs from the others by more than spacing",
    new_badges_differ(before, after),
  )
  proved require badges_differ
}

fn new_pitch_names_differ(before: State, after: State) -> Bool {
  after.pitches.all_changes(before.pitches, (id, was, now) => {
    name = now?.name else return true
    if was?.name == name { return true }
    wanted = names.unspaced_key(name)
    after.pitches.all().keys().all(other_id => {
      other = after.pitches.get(other_id) else return true
      other_id == id or names.unspaced_key(other.name) != wanted
    })
  })
}

fn new_badges_differ(before: State, after: State) -> Bool {
  after.vendors.all_changes(before.vendors, (id, was, now) => {
    badge = now?.badge else return true
    if was?.badge == badge { return true }
    wanted = names.unspaced_key(badge)
    wanted.is_empty() or after.vendors.all().keys().all(other_id => {
      other = after.vendors.get(other_id) else return true
      other_id == id or names.unspaced_key(other.badge) != wanted
    })
  })
}
