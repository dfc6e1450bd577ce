// What the office can do to one booking.
import calls
import widgets/dialog
import widgets/toasts
import /src/attendance
import /src/booking { Attendance }
import /src/records { BookingRow }
import ../cancel_button { CancelButton }
import ../words

pub view MarkButtons(row: BookingRow) {
  live decision = calls.deciding_on(row.mark)
  live choices: List<Attendance> = if row.has_started {
    [:attended, :missed, :excused]
  } else {
    [:excused]
  }

  // Pressing the mark that's already there clears it.
  fn press(choice: Attendance) {
    wanted = if row.mark.attendance == choice { Attendance.unrecorded } else { choice }
    await Server.attendance.record(@decision.seen, wanted)
  }

  fn release() {
    is_sure = await dialog.confirm(
      "Release {row.pitch_name} for {row.shift.text()}?",
      detail: "Other vendors will see it as open, as they would after a cancellation. The shift stays on {row.vendor_name}'s record, and still counts if it's excused.",
      accept: "Release it",
    )
    if is_sure { await Server.attendance.release(@decision.seen) }
  }

  fn cancel_released() {
    is_sure = await dialog.confirm(
      "Cancel {row.vendor_name}, {row.shift.text()}?",
      detail: "The shift comes off their record, so it no longer counts, and they can book another pitch. Any stand-in keeps this one.",
      accept: "Cancel the shift",
      decline: "Keep it",
      is_destructive: true,
    )
    if not is_sure { return }
    await Server.attendance.cancel_released(@decision.seen)
    toasts.show("The shift has been canceled.")
  }

  // The marks come last, so that they stay under the pointer as the other buttons come and go.
  <div class="marks">
    if row.mark.attendance is :missed | :excused and not row.mark.is_released {
      <button
        class="ghost small"
        aria-label="Release {row.pitch_name}, {row.shift.text()}"
        on.click={await release()}
      >
        "Release"
      </button>
    }
    if row.mark.is_released {
      <button
        class="ghost small"
        aria-label="Cancel {row.vendor_name}, {row.shift.text()}"
        on.click={await cancel_released()}
      >
        "Cancel"
      </button>
    }
    if row.may_cancel {
      <CancelButton booking_id={row.id} subject={row.vendor_name} shift={row.shift}/>
    }
    for choice in @choices key choice {
      <button
        class="small {choice.name}"
        aria-label="{words.attendance(choice)}: {row.vendor_name}, {row.shift.text()}"
        aria-pressed={row.mark.attendance == choice}
        on.click={await press(choice)}
      >
        if row.has_started or row.mark.attendance is :excused {
          {words.attendance(choice)}
        } else {
          "Excuse"
        }
      </button>
    }
  </div>
}
