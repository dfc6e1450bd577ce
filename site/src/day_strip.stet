// A row of days to choose from, which scrolls sideways on a phone.
import time { Date }
import ../../share/shifts { long_date, short_weekday }

pub view DayStrip(children: view()) { <nav class="day-strip" aria-label="Days">children()</nav> }

// `children` is a word or two about the day.
pub view DayLink(date: Date, today: Date, is_chosen: Bool, children: view(), ...a) {
  task stay_in_sight {
    run while is_chosen

    Window.scroll_into_view("day-{date}")
  }

  <a id="day-{date}" aria-label={long_date(date)} aria-current={if is_chosen { "date" }} ...>
    <span class="kicker">
      if date == today { "Today" } else { {short_weekday(date)} }
    </span>
    <b>{date.day}</b>
    <small>children()</small>
  </a>
}
