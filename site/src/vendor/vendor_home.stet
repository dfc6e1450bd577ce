// A vendor's next shifts, and how they stand on each pitch.
import icons { Icon }
import time { Date }
import /share/shifts { long_date, short_weekday }
import /src/home { Overview }
import /src/records { BookingRow }
import ../mark_badge { MarkBadge }
import ../progress_card { ProgressCard, SquaresKey }
import ../times_away { TimesAway }
import ../usual_week_section { UsualWeekSection }
import ./own_shift_buttons { OwnShiftButtons }

const first_few = 4

pub view VendorHome(overview: Overview) {
  <header>
    <hgroup><h1>"Hello, {overview.name}"</h1><p>{long_date(overview.today)}</p></hgroup>
    if not overview.has_left {
      <a class="button primary" href="/book"><Icon name={icons.calendar_plus}/>"Book a pitch"</a>
    }
  </header>
  if overview.has_left {
    <p class="alert warning">
      "The office has you down as having left. Talk to them to start booking again."
    </p>
  }
  <TimesAway rows={overview.times_away} today={overview.today}/>
  <div class="columns">
    <section>
      <h2>"Your next shifts"</h2>
      <UpcomingShifts rows={overview.upcoming} today={overview.today}/>
    </section>
    <section>
      <h2>"Your standing"</h2>
      if overview.pitches.is_empty() {
        <p class="empty">
          "Once you've had a shift on a pitch, you'll see here how close you are to being its regular."
        </p>
      } else {
        for progress in overview.pitches {
          <ProgressCard progress={progress} title={progress.pitch_name}>
            <a href="/pitches/{progress.pitch_id}" aria-label="Book {progress.pitch_name}">
              "Book it"
            </a>
          </ProgressCard>
        }
        <SquaresKey/>
      }
    </section>
  </div>
  <UsualWeekSection
    title="Your usual week"
    vendor_id={overview.vendor_id}
    rows={overview.usual_week}
  />
}

// A regular may have two weeks booked, which on a phone would push their standing out of sight.
view UpcomingShifts(rows: List<BookingRow>, today: Date) {
  var shows_all = false

  if rows.is_empty() { <p class="empty">"You have nothing booked."</p> }
  <ul class="upcoming">
    for i, row in rows if @shows_all or i < first_few { <UpcomingShift row={row} today={today}/> }
  </ul>
  if rows.size > first_few and not @shows_all {
    <button on.click={@shows_all = true}>"Show all {rows.size}"</button>
  }
}

view UpcomingShift(row: BookingRow, today: Date) {
  live date = row.shift.date

  <li>
    <time class="leaf" class.today={@date == today}>
      <span>
        if @date == today { "Today" } else { {short_weekday(@date)} }
      </span>
      <b>{@date.day}</b>
    </time>
    <div class="where">
      <strong>{row.pitch_name}</strong>
      <small>"{row.shift.half.label}, {row.shift.half.hours()}"</small>
      if row.mark.attendance is not :unrecorded or row.mark.reason is not none {
        <span class="row tight"><MarkBadge row={row}/></span>
      }
    </div>
    <OwnShiftButtons row={row}/>
  </li>
}
