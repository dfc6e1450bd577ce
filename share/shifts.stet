// Mornings and afternoons, by the clock on the office's wall.
import time { Date }

pub table Half | label: Str  | start_hour: Int | end_hour: Int {
  morning      | "Morning"   | 7               | 13
  afternoon    | "Afternoon" | 13              | 19
}

pub data Shift { date: Date, half: Half }

// Numbers the shifts in order of time, two to a day.
pub fn Shift.number(self) -> Int { @date.day_number() * 2 + Int(@half) }

pub fn first_shift_number(date: Date) -> Int { Shift { date, half: :morning }.number() }
pub fn last_shift_number(date: Date) -> Int { Shift { date, half: :afternoon }.number() }

pub table Weekday | label: Str {
  monday          | "Monday"
  tuesday         | "Tuesday"
  wednesday       | "Wednesday"
  thursday        | "Thursday"
  friday          | "Friday"
  saturday        | "Saturday"
  sunday          | "Sunday"
}

pub fn weekday_of(date: Date) -> Weekday { Weekday.all[date.weekday() - 1] }

// A shift that comes round each week.
pub data Weekly { weekday: Weekday, half: Half }

// Numbers a week's shifts in order of time, from Monday morning.
pub fn Weekly.number(self) -> Int { Int(@weekday) * 2 + Int(@half) }

pub fn Shift.weekly(self) -> Weekly { Weekly { weekday: weekday_of(@date), half: @half } }

// The local date and hour. The server works it out, since a phone's clock may be wrong.
pub data Today { date: Date, hour: time.Hour }

// This is 0 for a shift today, and negative for one on an earlier day.
pub fn Today.days_until(self, shift: Shift) -> Int { shift.date.day_number() - @date.day_number() }

pub fn Today.has_started(self, shift: Shift) -> Bool {
  days = @days_until(shift)
  days < 0 or (days == 0 and @hour >= shift.half.start_hour)
}

pub fn Today.has_ended(self, shift: Shift) -> Bool {
  claim if result { @has_started(shift) }

  days = @days_until(shift)
  days < 0 or (days == 0 and @hour >= shift.half.end_hour)
}

// The numbers of the first and the last shift that have started in this many days, counting today.
pub fn Today.recent_shifts(self, days: Int) -> (Int, Int) {
  claim every shift: Shift {
    (result.0 <= shift.number() <= result.1) == (@has_started(shift) and @days_until(shift) > -days)
  }

  this_morning = first_shift_number(@date)
  started = if @hour >= Half.afternoon.start_hour {
    2
  } else if @hour >= Half.morning.start_hour {
    1
  } else {
    0
  }

  (this_morning - 2 * (days - 1), this_morning + started - 1)
}

// Stops at the ends of the calendar, which only a made-up date is near.
pub fn days_after(date: Date, days: Int) -> Date { date.plus_days(days) else date }

// ## In words

// As in "Mon".
pub fn short_weekday(date: Date) -> Text { weekday_of(date).label.first_bytes(3) }

// As in "Mon 1 Mar".
pub fn short_date(date: Date) -> Text {
  "{short_weekday(date)} {date.day} {time.month_names[date.month - 1].first_bytes(3)}"
}

// As in "Mon 1 Mar to Sun 4 Apr". A date has its year if that isn't today's.
pub fn short_dates(first: Date, last: Date, today: Date) -> Text {
  dates: List<Date> = if first == last { [first] } else { [first, last] }
  dates
    .map(it => if it.year == today.year { short_date(it) } else { "{short_date(it)} {it.year}" })
    .join(" to ")
}

// As in "Monday 1 March".
pub fn long_date(date: Date) -> Text {
  "{weekday_of(date).label} {date.day} {time.month_names[date.month - 1]}"
}

// As in "Mon 1 Mar, morning".
pub fn Shift.text(self) -> Text { "{short_date(@date)}, {@half.name}" }

// As in "Monday morning".
pub fn Weekly.text(self) -> Text { "{@weekday.label} {@half.name}" }

// As in "7:00–13:00".
pub fn Half.hours(self) -> Text { "{@start_hour}:00–{@end_hour}:00" }
