// What a vendor can do to one of their own shifts.
import widgets/dialog
import widgets/toasts
import /src/booking { Reason }
import /src/excuses
import /src/records { BookingRow }
import ../cancel_button { CancelButton }
import ../layout { SaveOrCancel }

pub view OwnShiftButtons(row: BookingRow) {
  var is_asking = false

  <div class="row tight">
    if row.may_ask {
      <button
        class="small"
        aria-label="Ask to be excused from {row.shift.text()}"
        on.click={@is_asking = true}
      >
        "Ask to be excused"
      </button>
    }
    if row.may_cancel {
      <CancelButton booking_id={row.id} subject={row.pitch_name} shift={row.shift}/>
    }
  </div>
  if @is_asking { <AskDialog row={row} on.close={@is_asking = false}/> }
}

view AskDialog(row: BookingRow, on.close) {
  fn ask(reason: Reason) {
    await Server.excuses.ask(row.id, reason)
    toasts.show("The office has your request.", kind: :success)
    await on.close()
  }

  <dialog.Dialog aria-label="Ask to be excused" on.close={on.close()}>
    <hgroup><h2>"Ask to be excused"</h2><p>"{row.pitch_name}, {row.shift.text()}"</p></hgroup>
    // Vendors often borrow a phone, so a reason mustn't be left on it.
    <form data-never-store="" on.submit={await ask(form)}>
      <div>
        <label>
          "What's happened?"
          <textarea name="reason" required autofocus></textarea>
        </label>
      </div>
      <p class="muted">
        "A few words will do, and only the office sees them. If they excuse you, the shift counts as if you'd been there."
      </p>
      <SaveOrCancel save="Send" on.cancel={on.close()}/>
    </form>
  </dialog.Dialog>
}
