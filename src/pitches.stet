// The office's list of pitches.
import calls { Edit }
import fields
import unicode
import server/backend { Now, Staff, Tx }
import ./access
import ./access { Viewer }
import ./ledger
import ./names
import ./state { Area, Note, Pitch, PitchName, State }

pub data PitchDetails { name: PitchName, area: Area = "", note: Note = "" }

pub data ListedPitch { key id: Text, details: PitchDetails, regular: Text?, is_closed: Bool }

pub ListedPitch is fields.Fields

pub fn PitchDetails.new(pitch: Pitch) -> PitchDetails {
  PitchDetails { name: pitch.name, area: pitch.area, note: pitch.note }
}

fn listed(db: State, viewer: Viewer, now: Moment, id: Str, pitch: Pitch) -> ListedPitch {
  regular_id = ledger.regular_of(db, id, db.today(now))
  regular = regular_id.map(vendor_id => access.vendor(db, viewer, vendor_id).label())
  ListedPitch { id, details: PitchDetails(pitch), regular, is_closed: pitch.is_closed }
}

// Every pitch with its id, in order of name.
pub fn by_name(db: State) -> List<(Text, Pitch)> {
  db.pitches.all().to_list().sorted_by(((_, pitch)) => unicode.name_key(pitch.name))
}

export query list(staff: Staff, db: State, now: Now) -> List<ListedPitch> {
  by_name(db).map(((id, pitch)) => listed(db, access.office(db, staff), now, id, pitch))
}

export query one(staff: Staff, db: State, now: Now, pitch_id: Text) -> ListedPitch {
  listed(db, access.office(db, staff), now, pitch_id, access.pitch(db, pitch_id))
}

export mutation add(_: Staff, edit db: State, edit tx: Tx, details: PitchDetails) -> Text {
  id = tx.new_id()
  check_name_is_free(db, id, details.name)
  db.pitches.insert(id, Pitch { name: details.name, area: details.area, note: details.note })
  id
}

export mutation update(
  _: Staff,
  edit db: State,
  pitch_id: Text,
  change: Edit<PitchDetails>,
) -> PitchDetails {
  saved = access.pitch(db, pitch_id)
  details = change.over(PitchDetails(saved))
  check_name_is_free(db, pitch_id, details.name)
  db.pitches.put(pitch_id, Pitch {
    ..saved,
    name: details.name,
    area: details.area,
    note: details.note,
  })

  details
}

export mutation set_closed(_: Staff, edit db: State, pitch_id: Text, is_closed: Bool) {
  db.pitches.put(pitch_id, Pitch { ..access.pitch(db, pitch_id), is_closed })
}

// Vendors know a pitch by its name, so two that look alike would send someone to the wrong corner.
// One that was saved before this check keeps its name.
fn check_name_is_free(db: State, id: Str, name: Str) {
  claim if succeeds and db.pitches.row(id)?.name != name {
    every other_id: Text {
      if other_id != id and db.pitches.row(other_id) is some(other) {
        names.unspaced_key(other.name) != names.unspaced_key(name)
      }
    }
  }

  if db.pitches.get(id)?.name == name { return }
  wanted = names.unspaced_key(name)
  for (other_id, other) in db.pitches.all().to_list() {
    if other_id != id and names.unspaced_key(other.name) == wanted {
      fail calls.invalid("There's already a pitch with that name.", field: "name")
    }
  }
}
