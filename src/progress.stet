// How one vendor stands on each pitch, for them or the office. Apart from `standing` and
// `is_at_risk`, it's all from their own bookings.
import time { Date }
import ../share/shifts { Shift, Today, days_after }
import ./access
import ./access { Viewer }
import ./booking { Attendance, Booking }
import ./ledger
import ../share/standing
import ../share/standing { Standing }
import ./state { State }

pub data RecentShift { shift: Shift, attendance: Attendance }

pub data Progress {
  key pitch_id: Text,
  pitch_name: Text,
  standing: Standing,
  is_at_risk: Bool,  // They're the regular, but without more shifts they soon won't be.
  days: List<Date>,  // the recent period, which ends today
  recent: List<RecentShift>,
  counted: Int,
  expiring: Int,        // how many of those will have stopped counting a week from now
  counts_until: Date?,  // the last day that any would count, including those excused ahead
}

// Covers each pitch that's in use where they've had a recent shift, with their best first.
pub fn of_vendor(db: State, viewer: Viewer, today: Today, vendor_id: Str) -> List<Progress> {
  if access.vendor(db, viewer, vendor_id).has_left { return [] }

  booked = recent_and_coming(db, viewer, today, vendor_id)
  recent = booked.filter(booking => today.has_started(booking.shift))
  var found = List<Progress>()
  for pitch_id in Set.of(recent.map(booking => booking.pitch_id)) {
    if access.pitch(db, pitch_id).is_closed { continue }
    found.push(summarize(db, viewer, today, vendor_id, pitch_id, booked))
  }

  found.sorted_by(progress => (not progress.standing.is_regular(), -progress.counted))
}

pub fn on_pitch(
  db: State,
  viewer: Viewer,
  today: Today,
  vendor_id: Str,
  pitch_id: Str,
) -> Progress {
  summarize(db, viewer, today, vendor_id, pitch_id, recent_and_coming(db, viewer, today, vendor_id))
}

fn recent_and_coming(db: State, viewer: Viewer, today: Today, vendor_id: Str) -> List<Booking> {
  (first, _) = today.recent_shifts(db.periods.recent_days)
  access.diary(db, viewer, vendor_id, from: first).map(entry => entry.booking)
}

fn summarize(
  db: State,
  viewer: Viewer,
  today: Today,
  vendor_id: Str,
  pitch_id: Str,
  booked: [Booking],
) -> Progress {
  // Only the office is given a large figure, and not on their own card.
  claim if succeeds and result.standing is :behind(figure) | :regular(figure) {
    figure <= 3 or (viewer.is_office and viewer.vendor_id != vendor_id)
  }

  tallies = ledger.tallies(db, pitch_id, today)
  here = booked.filter(booking => booking.pitch_id == pitch_id)
  recent = here.filter(booking => today.has_started(booking.shift))
  days_counted = db.periods.recent_days
  credited = here.filter(booking => booking.attendance.counts()).map(booking => booking.shift)
  last_days = credited
    .filter(shift => today.has_started(shift))
    .map(shift => days_after(shift.date, days_counted - 1))

  Progress {
    pitch_id,
    pitch_name: access.pitch(db, pitch_id).name,
    standing: if viewer.is_office_for(vendor_id) {
      standing.exact_standing_of(vendor_id, tallies)
    } else {
      standing.standing_of(vendor_id, tallies)
    },
    is_at_risk: ledger.is_at_risk(db, pitch_id, vendor_id, today, tallies),
    days: days_after(today.date, 1 - days_counted).through(today.date),
    recent: recent.map(booking => RecentShift {
      shift: booking.shift,
      attendance: booking.attendance,
    }),
    counted: last_days.size,
    expiring: last_days.count(day => day < days_after(today.date, 7)),
    counts_until: credited.last().map(shift => days_after(shift.date, days_counted - 1)),
  }
}
