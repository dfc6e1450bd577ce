// The office's first screen, where it books for vendors and records who turned up.
import icons { Icon }
import time { Date }
import /share/shifts { days_after, long_date }
import /src/booking { Attendance }
import /src/day_sheet { DaySheet, SheetPitch }
import /src/excuses
import /src/newcomers
import ../day_strip { DayLink, DayStrip }
import ../layout { Shell }
import ./mark_rest { MarkRest }
import ./reminders { Reminders }
import ./request_list { RequestList }
import ./sheet_row { SheetRow }

view DayScreen(date: Date? = none) at "/office/day" in Shell {
  live sheet = await Server.day_sheet.of_day(date)
  live requests = await Server.excuses.waiting()
  live waiting = await Server.newcomers.list()

  <title>"Day sheet"</title>
  <header>
    <hgroup><h1>{long_date(@sheet.date)}</h1><p>{summary(@sheet)}</p></hgroup>
    // Going to another day closes its list, but midnight doesn't.
    <MarkRest key={date} sheet={@sheet}/>
    <div class="row">
      <a
        class="button icon"
        href="/office/day?date={days_after(@sheet.date, -7)}"
        aria-label="A week earlier"
      >
        <Icon name={icons.chevron_left}/>
      </a>
      <a class="button" href="/office/day">"Today"</a>
      <a
        class="button icon"
        href="/office/day?date={days_after(@sheet.date, 7)}"
        aria-label="A week later"
      >
        <Icon name={icons.chevron_right}/>
      </a>
    </div>
  </header>
  <Week sheet={@sheet}/>
  <Reminders key={@sheet.zone} sheet={@sheet} newcomer_count={@waiting.size}/>
  if not @requests.is_empty() { <RequestList rows={@requests}/> }
  if @sheet.pitches.is_empty() {
    <div class="empty">
      <p>"Nothing can be booked until there's a pitch."</p>
      <a class="button primary" href="/office/pitches">"Add your pitches"</a>
    </div>
  }

  <ul class="sheet">
    for pitch in @sheet.pitches key "{pitch.id} {@sheet.date}" {
      <SheetRow pitch={pitch}><PitchTitle pitch={pitch}/></SheetRow>
    }
  </ul>
}

view PitchTitle(pitch: SheetPitch) {
  <h3><a href="/office/pitches/{pitch.id}">{pitch.name}</a></h3>
  <p>
    if pitch.regular is some(regular) {
      <span class="regular-mark"><Icon name={icons.star} aria-label="Regular"/>{regular.name}</span>
    } else {
      "No regular yet"
    }
  </p>
}

view Week(sheet: DaySheet) {
  <DayStrip>
    for day in sheet.week key day.date {
      <DayLink
        href="/office/day?date={day.date}"
        date={day.date}
        today={sheet.today}
        is_chosen={day.date == sheet.date}
      >
        if day.to_record > 0 {
          <strong>"{day.to_record} to record"</strong>
        } else {
          "{day.booked} booked"
        }
      </DayLink>
    }
  </DayStrip>
}

fn summary(sheet: DaySheet) -> Text {
  marks = sheet.pitches.flat_map(
    pitch => pitch.shifts.flat_map(slot => slot.bookings.map(row => row.mark.attendance))
  )
  var parts: List<Text> = ["{marks.size} booked"]
  for attendance in [Attendance.attended, Attendance.missed, Attendance.excused] {
    count = marks.count(it => it == attendance)
    if count > 0 { parts.push("{count} {attendance.name}") }
  }

  parts.join(" · ")
}
