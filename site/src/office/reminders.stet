// What's waiting for the office, wherever on the day sheet it is.
import locale
import /share/shifts { short_date }
import /src/day_sheet { DaySheet }

pub view Reminders(sheet: DaySheet, newcomer_count: Int) {
  var is_clock_off = differs_from_this_device(sheet.zone)

  if sheet.backlog is some(backlog) and backlog.oldest != sheet.date {
    <Reminder text="{backlog.count.with_noun("earlier shift is", "earlier shifts are")} still to record, and can't count until then.">
      <a href="/office/day?date={backlog.oldest}">"Go to {short_date(backlog.oldest)}"</a>
    </Reminder>
  }
  if newcomer_count > 0 {
    <Reminder text="{newcomer_count.with_noun("person is", "people are")} waiting to be let in.">
      <a href="/office/vendors">"See who"</a>
    </Reminder>
  }
  if @is_clock_off {
    <Reminder text="Shifts start and end by the time in {sheet.zone}, which isn't this device's time.">
      <a href="/rules">"An admin can change that"</a>
    </Reminder>
  }
}

view Reminder(text: Str, children: view()) {
  <p class="alert warning"><span>"{text} " children()</span></p>
}

// A new book is on UTC, which is easy to overlook until a shift won't let itself be marked.
fn differs_from_this_device(zone: Str) -> Bool {
  now = Clock.now()
  locale.utc_offset(now, zone) != locale.utc_offset(now)
}
