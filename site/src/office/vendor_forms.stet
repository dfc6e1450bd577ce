// The dialogs that add a vendor and edit one, and the field that picks one.
import editing { Draft }
import text_search
import widgets/combobox
import widgets/dialog
import /src/vendors { ListedVendor, VendorDetails }
import ../layout { Field, SaveOrCancel }

pub view NewVendorDialog(on.close) {
  var draft = Draft<VendorDetails>.blank()

  <dialog.Dialog aria-label="New vendor" on.close={on.close()}>
    <h2>"New vendor"</h2>
    <p class="muted">"They don't need an email or a phone, since you can book for them."</p>
    <form
      edits={edit @draft}
      key="new"
      on.submit={
        _ = await Server.vendors.add(form)
        on.close()
      }
    >
      <VendorFields details={edit @draft}/>
      <SaveOrCancel on.cancel={on.close()}/>
    </form>
  </dialog.Dialog>
}

pub view EditVendorDialog(vendor: ListedVendor, on.close) {
  var draft = Draft.of(vendor.details)

  <dialog.Dialog aria-label="Edit vendor" on.close={on.close()}>
    <h2>"Edit vendor"</h2>
    <form
      edits={edit @draft}
      key={vendor.id}
      on.submit={
        await Server.vendors.update(vendor.id, form)
        on.close()
      }
    >
      <VendorFields details={edit @draft}/>
      <SaveOrCancel on.cancel={on.close()}/>
    </form>
  </dialog.Dialog>
}

view VendorFields(edit details: Draft<VendorDetails>) {
  <Field label="Name" value={edit @details.name} required autofocus/>
  <Field label="Badge number" value={edit @details.badge}/>
}

// Gives its form a `vendor_id`. `choices` is none while they're loading.
pub view VendorPicker(choices: List<ListedVendor>?) {
  var typed = ""
  live options = choices.map(listed => {
    listed.map(as_option).filter(option => text_search.contains(option.label, @typed))
  })

  <div class="picker">
    <label for="vendor">"Vendor"</label>
    <combobox.SearchableSelect
      id="vendor"
      name="vendor_id"
      options={@options}
      placeholder="Type a name or a badge number"
      not_an_option="Choose a vendor from the list."
      on.search={@typed = value}
      required
    />
  </div>
}

fn as_option(vendor: ListedVendor) -> combobox.Option {
  combobox.Option { value: vendor.id, label: vendor.label }
}
