// Who stands where, by name. Only the office sees this.
import fields
import time { Date }
import server/backend { Now, Staff }
import ../share/standing
import ./access
import ./ledger
import ./state { State }

pub data Contender {
  key vendor_id: Text,
  name: Text,
  shifts: Int,
  started: Date,
  needed: Int,  // how many more shifts would make them the regular, which is 0 if they are
}

pub Contender is fields.Fields

// Lists the vendors who have a recent shift that counts, with the regular first.
export query of_pitch(staff: Staff, db: State, now: Now, pitch_id: Text) -> List<Contender> {
  viewer = access.office(db, staff)
  tallies = ledger.tallies(db, pitch_id, db.today(now))
  leader = standing.regular(tallies) else return []
  tallies.sorted_by(tally => (-tally.shifts, tally.started)).map(tally => Contender {
    vendor_id: tally.vendor_id,
    name: access.vendor(db, viewer, tally.vendor_id).label(),
    shifts: tally.shifts,
    started: access.booking(db, viewer, tally.started.1).booking.shift.date,
    needed: if tally == leader { 0 } else { standing.shifts_to_overtake(tally, leader) },
  })
}
