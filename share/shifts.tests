// The day of March 2027, whose 1st is a Monday. Day 0 is the last of February, and so on back.
pub fn march(day: Int) -> Date { days_after(Date { year: 2027, month: 3, day: 1 }, day - 1) }

// The number that `march` gives this date.
pub fn day_of(date: Date) -> Int { date.day_number() - march(0).day_number() }

pub fn morning(day: Int) -> Shift { Shift { date: march(day), half: :morning } }
pub fn afternoon(day: Int) -> Shift { Shift { date: march(day), half: :afternoon } }

test "a morning runs from 7:00 to 13:00, and an afternoon from then to 19:00" {
  hour = each(0..24)
  today = Today { date: march(2), hour }
  expect today.has_started(morning(2)) == (hour >= 7)
  expect today.has_ended(morning(2)) == (hour >= 13)
  expect today.has_started(afternoon(2)) == (hour >= 13)
  expect today.has_ended(afternoon(2)) == (hour >= 19)
  expect today.has_ended(afternoon(1)) and not today.has_started(morning(3))
}

expect afternoon(0).number() + 1 == morning(1).number()
expect morning(1).number() + 1 == afternoon(1).number()
expect first_shift_number(march(2)) == morning(2).number()
expect last_shift_number(march(2)) == afternoon(2).number()
expect afternoon(0).text() == "Sun 28 Feb, afternoon"
expect long_date(march(3)) == "Wednesday 3 March"
expect short_dates(march(3), march(3), march(1)) == "Wed 3 Mar"
expect short_dates(march(3), march(307), march(1)) == "Wed 3 Mar to Sat 1 Jan 2028"
