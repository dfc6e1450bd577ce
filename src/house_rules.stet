// The periods and the time zone, which anyone may read and an admin sets.
import calls { Edit }
import tzdata
import server/backend { Staff, Tx, User }
import ./roles
import ./rounds
import ./state { Periods, State }

pub data HouseRules { periods: Periods, zone: Text }

export query current(_: User, db: State) -> HouseRules {
  HouseRules { periods: db.periods, zone: db.zone }
}

export query zones(_: User) -> List<Text> { tzdata.names() }

// allow(mass-assignment): an admin may set every one of the periods.
export mutation set_periods(
  _: Staff,
  edit db: State,
  edit tx: Tx,
  change: Edit<Periods>,
) -> Periods {
  roles.check_at_least(tx.role, :admin)
  db.periods = change.over(db.periods)
  db.periods
}

export mutation set_zone(_: Staff, edit db: State, edit tx: Tx, zone: Text) {
  roles.check_at_least(tx.role, :admin)
  if tzdata.load(zone) is none {
    fail calls.invalid("There's no such time zone.", field: "zone")
  }

  old_date = db.today(tx.now).date
  db.zone = zone
  rounds.move_rounds(edit db, tx.now, old_date)
}
