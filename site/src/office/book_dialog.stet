// Where the office books a shift for a vendor.
import icons { Icon }
import widgets/dialog
import /src/bookings
import /src/day_sheet { SheetPitch, SheetShift }
import /src/vendors
import ../layout { SaveOrCancel }
import ./vendor_forms { VendorPicker }

pub view BookDialog(pitch: SheetPitch, slot: SheetShift, on.close) {
  live listed = Server.vendors.list()

  fn book(vendor_id: Text) {
    _ = await Server.bookings.book(pitch.id, slot.shift, vendor_id)
    await on.close()
  }

  <dialog.Dialog aria-label="Book {pitch.name}" on.close={on.close()}>
    <hgroup><h2>"Book {pitch.name}"</h2><p>{slot.shift.text()}</p></hgroup>
    // allow(unchecked-edit): the picker starts empty, and a booking replaces nothing.
    <form on.submit={await book(form)}>
      if slot.opening is not :to_regular {
        <VendorPicker choices={@listed.map(all => all.filter(vendor => not vendor.has_left))}/>
      } else {
        <p>"This far ahead, only the regular can have it."</p>
      }
      if pitch.regular is some(regular) {
        <button type="button" on.click={await book(regular.id)}>
          <Icon name={icons.star}/>"Book the regular, {regular.name}"
        </button>
      }
      if slot.opening is not :to_regular {
        <SaveOrCancel save="Book" on.cancel={on.close()}/>
      } else {
        <footer><button type="button" on.click={on.close()}>"Cancel"</button></footer>
      }
    </form>
  </dialog.Dialog>
}
