// Where the office excuses all of a vendor's shifts between two days.
import time { Date }
import widgets/dialog
import widgets/toasts
import /src/time_away
import /src/vendors { ListedVendor }
import ../layout { Field, SaveOrCancel }

// `on.uncovered` gets a notice that has to outlast this dialog, and that a toast would drop too
// soon.
pub view TimeAwayDialog(vendor: ListedVendor, today: Date, on.uncovered: Text, on.close) {
  fn excuse(first_day: Date, last_day: Date, releases_pitches: Bool) {
    outcome = await Server.time_away.excuse(vendor.id, first_day, last_day, releases_pitches)
    toasts.show("{outcome.excused.with_noun("shift was", "shifts were")} excused.", kind: :success)
    await on.close()
    if outcome.notice is some(notice) { await on.uncovered(notice) }
  }

  <dialog.Dialog aria-label="Time away" on.close={on.close()}>
    <h2>"Time away for {vendor.details.name}"</h2>
    <p class="muted">
      "This excuses each shift that they have booked on these days, unless it's already recorded. To cover shifts that they'd usually work, book those first."
    </p>
    // allow(unchecked-edit): the form only suggests today's date.
    <form on.submit={await excuse(form)}>
      <Field label="First day" name="first_day" type="date" value={today} required/>
      <Field label="Last day" name="last_day" type="date" required/>
      <label>
        <input name="releases_pitches" type="checkbox"/>
        "Let other vendors book their pitches meanwhile"
      </label>
      <SaveOrCancel save="Excuse shifts" on.cancel={on.close()}/>
    </form>
  </dialog.Dialog>
}

pub view UncoveredDialog(notice: Text, on.close) {
  <dialog.AlertDialog aria-label="Some days aren't covered" on.close={on.close()}>
    <h2>"Some days aren't covered"</h2>
    <p class="alert warning" role="alert">{notice}</p>
    <footer><button class="primary" on.click={on.close()}>"Got it"</button></footer>
  </dialog.AlertDialog>
}
