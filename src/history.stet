// A vendor's record, for them or the office.
import calls
import time { Date }
import server/backend { Now, User }
import ../share/shifts { Today }
import ./access
import ./access { Viewer }
import ./progress
import ./progress { Progress }
import ./records
import ./records { BookingRow }
import ./state { State }
import ./time_away
import ./time_away { AwayRow }
import ./usual_week
import ./usual_week { UsualRow }

const days_listed = 365

// `shifts` has the last year's, and all that are to come, with the latest first.
pub data History {
  today: Date,
  may_manage: Bool,
  shifts: List<BookingRow>,
  pitches: List<Progress>,
  usual_week: List<UsualRow>,
  times_away: List<AwayRow>,
}

export query mine(user: User, db: State, now: Now) -> History {
  viewer = access.viewer(db, user)
  vendor_id = viewer.vendor_id else fail calls.forbidden("Only a vendor has a record.")
  history_of(db, viewer, db.today(now), vendor_id)
}

export query of_vendor(user: User, db: State, now: Now, vendor_id: Text) -> History {
  history_of(db, access.viewer(db, user), db.today(now), vendor_id)
}

fn history_of(db: State, viewer: Viewer, today: Today, vendor_id: Str) -> History {
  // This refuses a viewer who may not see the vendor.
  pitches = progress.of_vendor(db, viewer, today, vendor_id)
  entries = access.diary(db, viewer, vendor_id, from: today.recent_shifts(days_listed).0)
  History {
    today: today.date,
    may_manage: viewer.is_office_for(vendor_id),
    shifts: entries.reversed().map(entry => records.row(db, viewer, today, entry)),
    pitches,
    usual_week: usual_week.rows(db, viewer, today, vendor_id),
    times_away: time_away.rows(db, viewer, today, vendor_id),
  }
}
