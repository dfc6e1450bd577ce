// A vendor's next shifts, and how they stand on each pitch.
import icons { Icon }
import time { Date }
import /share/shifts { long_date, short_weekday }
import /src/home { Overview }
import /src/records { BookingRow }
import ../cancel_button { CancelButton }
import ../mark_badge { MarkBadge }
import ../progress_card { ProgressCard, SquaresKey }

pub view VendorHome(overview: Overview) {
  <header>
    <hgroup><h1>"Hello, {overview.name}"</h1><p>{long_date(overview.today)}</p></hgroup>
    if not overview.has_left {
      <a class="button primary" href="/book"><Icon name={icons.calendar_plus}/>"Book a pitch"</a>
    }
  </header>
  if overview.has_left {
    <p class="alert warning">
      "The office has you down as having left. Talk to them to start booking again."
    </p>
  }
  <div class="columns">
    <section>
      <h2>"Your next shifts"</h2>
      if overview.upcoming.is_empty() { <p class="empty">"You have nothing booked."</p> }
      <ul class="list upcoming">
        for row in overview.upcoming { <UpcomingShift row={row} today={overview.today}/> }
      </ul>
    </section>
    <section>
      <h2>"Your standing"</h2>
      if overview.pitches.is_empty() {
        <p class="empty">
          "Once you've had a shift on a pitch, you'll see here how close you are to being its regular."
        </p>
      } else {
        for progress in overview.pitches { <ProgressCard progress={progress}/> }
        <SquaresKey/>
      }
    </section>
  </div>
}

view UpcomingShift(row: BookingRow, today: Date) {
  live date = row.shift.date

  <li>
    <time class="leaf" class.today={@date == today}>
      <span>
        if @date == today { "Today" } else { {short_weekday(@date)} }
      </span>
      <b>{@date.day}</b>
    </time>
    <div>
      <strong>{row.pitch_name}</strong>
      <small>"{row.shift.half.label}, {row.shift.half.hours()}"</small>
    </div>
    if row.mark.attendance is not :unrecorded { <MarkBadge row={row}/> }
    if row.may_cancel {
      <CancelButton booking_id={row.id} subject={row.pitch_name} shift={row.shift}/>
    }
  </li>
}
