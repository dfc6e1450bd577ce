// A vendor's times away that aren't over, as they and the office both see them.
import time { Date }
import /share/shifts { Shift, short_dates }
import /src/time_away { AwayRow }
import ./office/back_early_dialog { BackEarlyDialog, StandInDialog }

pub view TimesAway(rows: List<AwayRow>, today: Date, may_end: Bool = false) {
  var ending_id: Text? = none
  var stood_in: List<Shift> = []

  for row in rows {
    days = short_dates(row.first_day, row.last_day, today)
    <div class="alert primary time-away">
      <div>
        <strong>"Time away: {days}"</strong>
        <p>
          if row.releases_pitches {
            "The shifts that it covers are excused, and other vendors can book them."
          } else {
            "The shifts that it covers are excused, and other vendors see them as taken."
          }
        </p>
        if not row.leaves_out.is_empty() {
          <p>"Added since, and not covered: {row.leaves_out.map(it => it.text()).join(", ")}."</p>
        }
      </div>
      if may_end {
        <button aria-label="End early: {days}" on.click={@ending_id = row.id}>"End early"</button>
      }
    </div>
  }
  if @ending_id is some(away_id) {
    <BackEarlyDialog
      away_id={away_id}
      today={today}
      on.stood_in={@stood_in = value}
      on.close={@ending_id = none}
    />
  }
  if not @stood_in.is_empty() {
    <StandInDialog shifts={@stood_in} on.close={@stood_in = []}/>
  }
}
