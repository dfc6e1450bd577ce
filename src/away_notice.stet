// What the office is told that time away doesn't cover. It's worded here, and the page lays it out.
import time { Date }
import ../share/shifts { Half, Today, days_after, short_dates }
import ./access
import ./access { Entry, Viewer }
import ./away { TimeAway }
import ./ledger
import ./pitches
import ./state { Pitch, State }
import ./usual_shift { UsualShift }
import ./usual_week

// If there are `dates`, they're listed after the text, which is then their label.
pub data Paragraph { text: Text, dates: List<Text> = [] }

// The notice, which is empty if all is covered. `booked` is the vendor's bookings within the time
// away, in order.
pub fn paragraphs(
  db: State,
  office: Viewer,
  today: Today,
  vendor_id: Str,
  away: TimeAway,
  booked: [Entry],
) -> List<Paragraph> {
  name = access.vendor(db, office, vendor_id).name
  week = access.usual_week(db, office, vendor_id)
  absence = Absence { today, vendor_id, name, week, away, booked }
  in_order = pitches.by_name(db)
  absence.days_with_no_booking()
    + absence.pitches_with_no_usual_shift(db, in_order)
    + absence.missing_usual_dates(db, office, in_order)
}

// What each part of the notice is worked out from.
type Absence {
  today: Today,
  vendor_id: Str,
  name: Text,
  week: List<(Text, UsualShift)>,
  away: TimeAway,
  booked: [Entry],
}

fn Absence.days_with_no_booking(self) -> List<Paragraph> {
  first_day = @nothing_anywhere_from() else return []

  // By NOTES.md, these days only have a year if they run on into another. So they're dated as seen
  // from the first of them, and not from today as the rest are.
  days = short_dates(first_day, @away.last_day, first_day)
  why = "{@name} has no booking then, so nothing counts for them"
  text: Text = if first_day == @away.last_day {
    "{days} isn't covered. {why} on that day."
  } else {
    "{days} aren't covered. {why} on those days."
  }

  [Paragraph { text }]
}

fn Absence.pitches_with_no_usual_shift(
  self,
  db: State,
  in_order: [(Text, Pitch)],
) -> List<Paragraph> {
  already_told = @nothing_anywhere_from()
  in_order.filter_map(((pitch_id, pitch)) => {
    if pitch.is_closed or @week.any(((_, usual)) => usual.pitch_id == pitch_id) { return none }
    first_day = try @first_day_after(@booked.filter(entry => entry.booking.pitch_id == pitch_id))
    if first_day == already_told or not @is_regular(db, pitch_id) { return none }

    days = short_dates(first_day, @away.last_day, @today.date)
    when = if first_day == @away.last_day { "on" } else { "from" }
    some(Paragraph {
      text: "{@name} is the regular at {pitch.name}, but has no usual shift there. Nothing counts for them there {when} {days}.",
    })
  })
}

// Time away only excuses what's booked. So this lists a date that was canceled as well as one that
// was refused, though the usual week only shows the second kind.
fn Absence.missing_usual_dates(
  self,
  db: State,
  office: Viewer,
  in_order: [(Text, Pitch)],
) -> List<Paragraph> {
  var by_place = Map<(Text, Half), List<Date>>()
  for (id, usual) in @week {
    dates = usual_week.missing_dates(db, office, @today, @vendor_id, id, usual, (date, _) => {
      @away.first_day <= date <= @away.last_day
    })

    for date in dates {
      by_place.get_or_insert((usual.pitch_id, usual.weekly.half), []).push(date)
    }
  }

  if by_place.is_empty() { return [] }
  heading = Paragraph {
    text: "These usual shifts aren't booked for this vendor, and don't count unless they're booked and excused by hand.",
  }

  places = in_order.flat_map(((pitch_id, pitch)) => Half.all.filter_map(half => {
    dates = try by_place.get((pitch_id, half))
    some(Paragraph {
      text: "{pitch.name}, {half.name}:",
      dates: dates.sorted().map(date => short_dates(date, date, @today.date)),
    })
  }))

  [heading] + places
}

// With a usual shift, more may yet be booked, so there's no such day.
fn Absence.nothing_anywhere_from(self) -> Date? {
  if @week.is_empty() { @first_day_after(@booked) } else { none }
}

// The first day of the time away that's after all of these bookings, or none if no days remain.
fn Absence.first_day_after(self, entries: [Entry]) -> Date? {
  last_booked = entries.last()?.booking.shift.date else return @away.first_day
  if last_booked < @away.last_day { days_after(last_booked, 1) } else { none }
}

// Looking at their own shifts first saves counting everyone's on a pitch that they don't use.
fn Absence.is_regular(self, db: State, pitch_id: Str) -> Bool {
  ledger.tally(db, pitch_id, @vendor_id, @today) is not none
    and ledger.regular_of(db, pitch_id, @today) == @vendor_id
}
