// Where the office excuses all of a vendor's shifts between two days.
import time { Date }
import widgets/dialog
import widgets/toasts
import /src/time_away
import /src/vendors { ListedVendor }
import ../layout { Field, SaveOrCancel }

pub view TimeAwayDialog(vendor: ListedVendor, today: Date, on.close) {
  fn excuse(first_day: Date, last_day: Date, releases_pitches: Bool) {
    count = await Server.time_away.excuse(vendor.id, first_day, last_day, releases_pitches)
    toasts.show("{count.with_noun("shift was", "shifts were")} excused.", kind: :success)
    await on.close()
  }

  <dialog.Dialog aria-label="Time away" on.close={on.close()}>
    <h2>"Time away for {vendor.details.name}"</h2>
    <p class="muted">
      "This excuses each shift that they have booked on these days, unless it's already recorded. To cover shifts that they'd usually work, book those first."
    </p>
    // allow(unchecked-edit): the form only suggests today's date.
    <form on.submit={await excuse(form)}>
      <Field label="First day" name="first_day" type="date" value={today} required/>
      <Field label="Last day" name="last_day" type="date" required/>
      <label>
        <input name="releases_pitches" type="checkbox"/>
        "Let other vendors book their pitches meanwhile"
      </label>
      <SaveOrCancel save="Excuse shifts" on.cancel={on.close()}/>
    </form>
  </dialog.Dialog>
}
