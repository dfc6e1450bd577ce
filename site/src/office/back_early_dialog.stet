// Where the office ends time away early.
import time { Date }
import widgets/dialog
import widgets/toasts
import /share/shifts { Shift, short_date }
import /src/time_away
import ../layout { Field, SaveOrCancel }

// `on.stood_in` gets the shifts that stay with a stand-in, since that list has to outlast this
// dialog.
pub view BackEarlyDialog(away_id: Text, today: Date, on.stood_in: List<Shift>, on.close) {
  fn end(back_on: Date) {
    stood_in = await Server.time_away.end(away_id, back_on)
    toasts.show("They're back on {short_date(back_on)}.", kind: :success)
    await on.close()
    await on.stood_in(stood_in)
  }

  <dialog.Dialog aria-label="End time away early" on.close={on.close()}>
    <h2>"End time away early"</h2>
    <p class="muted">
      "From the day that they're back, each shift that it excused is theirs to work again, unless it has started, has been marked since, or a stand-in has booked it."
    </p>
    // allow(unchecked-edit): the form only suggests today's date.
    <form on.submit={await end(form)}>
      <Field label="Back on" name="back_on" type="date" value={today} required/>
      <SaveOrCancel save="End time away" on.cancel={on.close()}/>
    </form>
  </dialog.Dialog>
}

pub view StandInDialog(shifts: List<Shift>, on.close) {
  <dialog.AlertDialog aria-label="A stand-in has some shifts" on.close={on.close()}>
    <h2>"A stand-in has some shifts"</h2>
    <p class="alert warning" role="alert">
      "These stay excused and released: {shifts.map(it => it.text()).join("; ")}."
    </p>
    <footer><button class="primary" on.click={on.close()}>"Got it"</button></footer>
  </dialog.AlertDialog>
}
