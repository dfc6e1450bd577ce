// What the office is told that time away doesn't cover.
import time { Date }
import ../share/shifts { Half, Shift, Today, days_after, short_date, short_dates }
import ./access
import ./access { Entry, Viewer }
import ./away { TimeAway }
import ./ledger
import ./pitches
import ./state { State }

pub data UnbookedDates { pitch_name: Text, half: Half, dates: List<Date> }

// The coming dates of the vendor's usual shifts that were tried, and aren't theirs now. Each date
// is tried once, so nothing will book these, and time away only excuses what's booked.
pub fn unbooked_dates(
  db: State,
  office: Viewer,
  today: Today,
  vendor_id: Str,
  away: TimeAway,
) -> List<UnbookedDates> {
  var by_place = Map<(Text, Half), List<Date>>()
  for (id, usual) in access.usual_week(db, office, vendor_id) {
    tries = db.usual_tries.all().from((id, away.first_day)).through((id, away.last_day))
    for (_, date) in tries.keys() {
      shift = Shift { date, half: usual.weekly.half }
      is_theirs = access.has_booked(db, office, vendor_id, usual.pitch_id, shift)
      if today.has_started(shift) or is_theirs { continue }
      by_place.get_or_insert((usual.pitch_id, shift.half), []).push(date)
    }
  }

  pitches.by_name(db).flat_map(((pitch_id, pitch)) => Half.all.filter_map(half => {
    dates = try by_place.get((pitch_id, half))
    some(UnbookedDates { pitch_name: pitch.name, half, dates: dates.sorted() })
  }))
}

// Says on which days nothing will be booked for the vendor. It has a line for the days with nothing
// anywhere, and one for each pitch where they're the regular. `booked` is their bookings within the
// time away, in order.
pub fn uncovered_days(
  db: State,
  office: Viewer,
  today: Today,
  vendor_id: Str,
  away: TimeAway,
  booked: [Entry],
) -> Text? {
  name = access.vendor(db, office, vendor_id).name
  usual_pitches = access.usual_week(db, office, vendor_id).map(((_, usual)) => usual.pitch_id)
  nowhere_from = if usual_pitches.is_empty() { first_day_after(booked, away) } else { none }

  // With no booking at all, the time away is refused, and that says enough.
  var lines = List<Text>()
  if nowhere_from is some(first_day) and not booked.is_empty() {
    lines.push(nothing_counts(name, first_day, away.last_day))
  }

  for (pitch_id, pitch) in pitches.by_name(db) {
    if pitch.is_closed or usual_pitches.has(pitch_id) { continue }
    booked_there = booked.filter(entry => entry.booking.pitch_id == pitch_id)
    first_day = first_day_after(booked_there, away) else continue
    if first_day == nowhere_from or not is_regular(db, pitch_id, vendor_id, today) { continue }

    days = short_dates(first_day, away.last_day, today.date)
    when = if first_day == away.last_day { "on" } else { "from" }
    lines.push(
      "{name} is the regular at {pitch.name}, but has no usual shift there. Nothing counts for them there {when} {days}."
    )
  }

  if lines.is_empty() { none } else { lines.join("\n") }
}

// Looking at their own shifts first saves counting everyone's on a pitch that they don't use.
fn is_regular(db: State, pitch_id: Str, vendor_id: Str, today: Today) -> Bool {
  ledger.tally(db, pitch_id, vendor_id, today) is not none
    and ledger.regular_of(db, pitch_id, today) == vendor_id
}

// The first day of the time away that's after all of these bookings, or none if no days remain.
fn first_day_after(booked: [Entry], away: TimeAway) -> Date? {
  last_booked = booked.last()?.booking.shift.date else return away.first_day
  if last_booked < away.last_day { days_after(last_booked, 1) } else { none }
}

fn nothing_counts(name: Str, first_day: Date, last_day: Date) -> Text {
  why = "{name} has no booking then, so nothing counts for them"
  if first_day == last_day {
    return "{short_date(last_day)} isn't covered. {why} on that day."
  }

  year = if last_day.year == first_day.year { "" } else { " {last_day.year}" }
  "{short_date(first_day)} to {short_date(last_day)}{year} aren't covered. {why} on those days."
}
