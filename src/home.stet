// A vendor's first screen.
import time { Date }
import server/backend { Now, User }
import ../share/shifts { first_shift_number }
import ./access
import ./progress
import ./progress { Progress }
import ./records
import ./records { BookingRow }
import ./state { State }
import ./time_away
import ./time_away { AwayRow }
import ./usual_week
import ./usual_week { UsualRow }

pub data Overview {
  vendor_id: Text,
  name: Text,
  has_left: Bool,
  today: Date,
  upcoming: List<BookingRow>,
  pitches: List<Progress>,
  usual_week: List<UsualRow>,
  times_away: List<AwayRow>,
}

// This is none for an account that isn't a vendor's.
export query overview(user: User, db: State, now: Now) -> Overview? {
  (viewer, today) = (access.viewer(db, user), db.today(now))
  vendor_id = try viewer.vendor_id
  vendor = access.vendor(db, viewer, vendor_id)
  upcoming = access.diary(db, viewer, vendor_id, from: first_shift_number(today.date))
    .filter(entry => not today.has_ended(entry.booking.shift))

  Overview {
    vendor_id,
    name: vendor.name,
    has_left: vendor.has_left,
    today: today.date,
    upcoming: upcoming.map(entry => records.row(db, viewer, today, entry)),
    pitches: progress.of_vendor(db, viewer, today, vendor_id),
    usual_week: usual_week.rows(db, viewer, today, vendor_id),
    times_away: time_away.rows(db, viewer, today, vendor_id),
  }
}
