// Cancels a booking, once the person has said that they mean it.
import widgets/dialog
import widgets/toasts
import ../../share/shifts { Shift }
import ../../src/bookings

// `subject` says whose booking it is or where, as the list that it's in does.
pub view CancelButton(booking_id: Text, subject: Text, shift: Shift) {
  fn cancel() {
    is_sure = await dialog.confirm(
      "Cancel {subject}, {shift.text()}?",
      detail: "Someone else can then book it. A canceled shift isn't an absence, but it doesn't count toward being the regular.",
      accept: "Cancel the shift",
      decline: "Keep it",
      is_destructive: true,
    )
    if not is_sure { return }
    await Server.bookings.cancel(booking_id)
    toasts.show("The shift has been canceled.")
  }

  <button
    class="ghost small"
    aria-label="Cancel {subject}, {shift.text()}"
    on.click={await cancel()}
  >
    "Cancel"
  </button>
}
