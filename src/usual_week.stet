// A vendor's usual shifts. They keep their own, and the office anyone's.
import calls
import fields
import server/backend { Tx, User }
import server/private_rows { Private }
import ../share/shifts { Half, Weekday, Weekly }
import ./access
import ./access { Viewer }
import ./state { State }
import ./usual_shift { UsualShift }

pub data UsualRow { key id: Text, weekly: Weekly, pitch_name: Text }

pub UsualRow is fields.Fields

pub fn rows(db: State, viewer: Viewer, vendor_id: Str) -> List<UsualRow> {
  access.usual_week(db, viewer, vendor_id).map(((id, usual)) => UsualRow {
    id,
    weekly: usual.weekly,
    pitch_name: access.pitch(db, usual.pitch_id).name,
  })
}

export mutation add(
  _: User,
  edit db: State,
  edit tx: Tx,
  vendor_id: Text,
  pitch_id: Text,
  weekdays: List<Weekday>,
  half: Half,
) {
  vendor = access.vendor(db, access.author(db, tx), vendor_id)
  _ = access.pitch(db, pitch_id)
  if weekdays.is_empty() {
    fail calls.invalid("Choose at least one day.", field: "weekdays")
  }

  for weekday in Weekday.all.filter(it => weekdays.has(it)) {
    weekly = Weekly { weekday, half }
    if db.usual_shifts.count_by(it => it.week, (vendor_id, weekly.number())) > 0 {
      fail calls.invalid("{vendor.name} already has a usual shift on {weekly.text()}.")
    }

    db.usual_shifts.insert(tx.new_id(), Private(vendor_id, UsualShift { pitch_id, weekly }))
  }
}

// A usual shift is never edited, so its id says exactly what the person chose to remove.
export mutation remove(_: User, edit db: State, edit tx: Tx, usual_id: Text) {
  access.check_usual_shift(db, access.author(db, tx), usual_id)
  db.usual_shifts.remove(usual_id)
}
