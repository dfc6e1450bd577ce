// What the office is told that time away doesn't cover.
import time { Date }
import ../share/shifts { Half, Shift, Today, days_after, short_date }
import ./access
import ./access { Entry, Viewer }
import ./away { TimeAway }
import ./pitches
import ./state { State }

pub data UnbookedDates { pitch_name: Text, half: Half, dates: List<Date> }

// The coming dates of the vendor's usual shifts that were tried, and aren't theirs now. Each date
// is tried once, so nothing will book these, and time away only excuses what's booked.
pub fn unbooked_dates(
  db: State,
  office: Viewer,
  today: Today,
  vendor_id: Str,
  away: TimeAway,
) -> List<UnbookedDates> {
  var by_place = Map<(Text, Half), List<Date>>()
  for (id, usual) in access.usual_week(db, office, vendor_id) {
    tries = db.usual_tries.all().from((id, away.first_day)).through((id, away.last_day))
    for (_, date) in tries.keys() {
      shift = Shift { date, half: usual.weekly.half }
      is_theirs = access.has_booked(db, office, vendor_id, usual.pitch_id, shift)
      if today.has_started(shift) or is_theirs { continue }
      by_place.get_or_insert((usual.pitch_id, shift.half), []).push(date)
    }
  }

  pitches.by_name(db).flat_map(((pitch_id, pitch)) => Half.all.filter_map(half => {
    dates = try by_place.get((pitch_id, half))
    some(UnbookedDates { pitch_name: pitch.name, half, dates: dates.sorted() })
  }))
}

pub fn uncovered_days(name: Str, booked: [Entry], last_day: Date) -> Text? {
  last_booked = (try booked.last()).booking.shift.date
  if last_booked == last_day { return none }

  first_day = days_after(last_booked, 1)
  why = "{name} has no booking then, so nothing counts for them"
  if first_day == last_day {
    return "{short_date(last_day)} isn't covered. {why} on that day."
  }

  year = if last_day.year == first_day.year { "" } else { " {last_day.year}" }
  "{short_date(first_day)} to {short_date(last_day)}{year} aren't covered. {why} on those days."
}
