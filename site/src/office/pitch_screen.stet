// One pitch, as the office sees it.
import widgets/dialog
import /share/shifts { short_date }
import /src/day_sheet
import /src/pitches { ListedPitch }
import /src/standings
import ../layout { Shell }
import ../words
import ./pitch_forms { EditPitchDialog }
import ./sheet_row { SheetRow }
import ./standings_table { StandingsTable }

view PitchScreen(id: Text) at "/office/pitches/{id}" in Shell {
  live pitch = await Server.pitches.one(id)
  live contenders = await Server.standings.of_pitch(id)
  live days = await Server.day_sheet.of_pitch(id)

  <title>{@pitch.details.name}</title>
  <PitchHeader pitch={@pitch}/>
  <section>
    <h2>"Standings"</h2>
    <p class="muted">
      "Attended and excused shifts count. A tie goes to whoever started here first."
    </p>
    <StandingsTable contenders={@contenders}/>
  </section>
  <section>
    <h2>"The days ahead"</h2>
    <ul class="sheet">
      for day in @days key day.date {
        <SheetRow pitch={day.pitch}><h3>{short_date(day.date)}</h3></SheetRow>
      }
    </ul>
  </section>
}

view PitchHeader(pitch: ListedPitch) {
  live details = pitch.details
  var is_editing = false

  fn close_pitch() {
    is_sure = await dialog.confirm(
      "Close {@details.name}?",
      detail: "Nobody will be able to book it. Shifts that are already booked stay booked, unless you cancel them.",
      accept: "Close it",
    )
    if is_sure { await Server.pitches.set_closed(pitch.id, true) }
  }

  <header>
    <hgroup>
      <h1>{@details.name}</h1>
      <p>{words.whereabouts(@details)}</p>
    </hgroup>
    <button on.click={@is_editing = true}>"Edit"</button>
    if pitch.is_closed {
      <button on.click={await Server.pitches.set_closed(pitch.id, false)}>"Reopen pitch"</button>
    } else {
      <button on.click={await close_pitch()}>"Close pitch"</button>
    }
  </header>
  if pitch.is_closed {
    <p class="alert warning">"This pitch is closed, so it takes no new bookings."</p>
  }
  if @is_editing {
    <EditPitchDialog pitch={pitch} on.close={@is_editing = false}/>
  }
}
