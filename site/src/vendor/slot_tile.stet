// One shift on one pitch, with a button if the vendor can book it or cancel it.
import icons { Icon }
import widgets/toasts
import /share/shifts { short_date }
import /src/board { Offer, Slot }
import /src/bookings
import ../cancel_button { CancelButton }

pub view SlotTile(offer: Offer, pitch_id: Text, pitch_name: Text, vendor_id: Text) {
  live shift = offer.shift

  fn book() {
    _ = await Server.bookings.book(pitch_id, @shift, vendor_id)
    toasts.show("You've booked {pitch_name}, {@shift.text()}.", kind: :success)
  }

  <div
    class="slot"
    class.mine={offer.slot is :mine(_, _)}
    class.open={offer.slot is :open}
    class.first-pick={offer.slot is :first_pick}
  >
    <Icon name={if @shift.half is :morning { icons.sunrise } else { icons.sun }}/>
    <p><small>{@shift.half.label}</small><b>{describe(offer.slot)}</b></p>
    match offer.slot {
      :open | :first_pick => <button
        class="primary"
        aria-label="Book {pitch_name}, {@shift.text()}"
        on.click={await book()}
      >
        "Book"
      </button>
      :mine(booking_id, true) => <CancelButton
        booking_id={booking_id}
        subject={pitch_name}
        shift={@shift}
      />
      else => {}
    }
  </div>
}

fn describe(slot: Slot) -> Text {
  match slot {
    :open => "Open"
    :first_pick => "Your first pick"
    :mine(_, _) => "Yours"
    :away => "You're down as away"
    :taken => "Taken"
    :busy => "You're booked elsewhere"
    :opens(date) => "Opens {short_date(date)}"
    :over => "Over"
  }
}
