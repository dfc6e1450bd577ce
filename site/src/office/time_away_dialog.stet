// Where the office excuses all of a vendor's shifts between two days.
import calls
import time { Date }
import widgets/dialog
import widgets/toasts
import /src/away_notice { Paragraph }
import /src/time_away
import /src/usual_week { UsualRow }
import /src/vendors { ListedVendor }
import ../layout { Field, SaveOrCancel }

// `on.uncovered` gets a notice that has to outlast this dialog, and that a toast would
// drop too soon.
pub view TimeAwayDialog(
  vendor: ListedVendor,
  usual_week: List<UsualRow>,
  today: Date,
  on.uncovered: List<Paragraph>,
  on.close,
) {
  live listed = calls.deciding_on(usual_week.map(row => row.id))

  fn excuse(first_day: Date, last_day: Date, releases_pitches: Bool) {
    outcome =
      await Server.time_away.excuse(vendor.id, first_day, last_day, releases_pitches, @listed.seen)
    toasts.show("{outcome.excused.with_noun("shift was", "shifts were")} excused.", kind: :success)
    await on.close()
    if not outcome.notice.is_empty() { await on.uncovered(outcome.notice) }
  }

  <dialog.Dialog aria-label="Time away" on.close={on.close()}>
    <h2>"Time away for {vendor.details.name}"</h2>
    <p class="muted">
      "This excuses each shift that they have booked on these days, unless it's already recorded."
    </p>
    <CoveredShifts usual_week={usual_week}/>
    // allow(unchecked-edit): the form only suggests today's date.
    <form on.submit={await excuse(form)}>
      <Field label="First day" name="first_day" type="date" value={today} required/>
      <Field label="Last day" name="last_day" type="date" required/>
      <label>
        <input name="releases_pitches" type="checkbox"/>
        "Let other vendors book their pitches meanwhile"
        <small>"A stand-in's shifts still count, so a stand-in can still overtake them."</small>
      </label>
      <SaveOrCancel save="Excuse shifts" on.cancel={on.close()}/>
    </form>
  </dialog.Dialog>
}

view CoveredShifts(usual_week: List<UsualRow>) {
  if usual_week.is_empty() {
    <p class="muted">"They have no usual shifts. It will cover any that the office adds."</p>
  } else {
    <p class="muted">"It also covers these usual shifts, and any that the office adds later:"</p>
    <ul>
      for row in usual_week {
        <li>
          "{row.weekly.text()}, {row.pitch_name}"
          if row.pause is not none {
            <span class="warning">" (paused, so it isn't being booked)"</span>
          }
        </li>
      }
    </ul>
  }
}

pub view UncoveredDialog(notice: List<Paragraph>, on.close) {
  <dialog.AlertDialog aria-label="Some days aren't covered" on.close={on.close()}>
    // With the focus on its button, a long notice would open at its end.
    <h2 tabindex="-1" autofocus>"Some days aren't covered"</h2>
    <div class="alert warning notice" role="alert">
      for i, paragraph in notice key i { <NoticeParagraph paragraph={paragraph}/> }
    </div>
    <footer><button class="primary" on.click={on.close()}>"Got it"</button></footer>
  </dialog.AlertDialog>
}

view NoticeParagraph(paragraph: Paragraph) {
  if paragraph.dates.is_empty() {
    <p>{paragraph.text}</p>
  } else {
    <p>
      <strong>"{paragraph.text} "</strong>
      for at, date in paragraph.dates key at {
        end = if at + 1 < paragraph.dates.size { "," } else { "." }
        <span>"{date}{end}"</span>" "
      }
    </p>
  }
}
