// The accounts that are waiting for the office to say whose they are.
import widgets/dialog
import /src/newcomers { Newcomer }
import /src/people
import /src/vendors { ListedVendor }
import ../layout { SaveOrCancel }
import ./vendor_forms { VendorPicker }

pub view NewcomerList(waiting: List<Newcomer>, listed: List<ListedVendor>) {
  <div class="card inbox">
    <h2>"Waiting to be let in"</h2>
    <ul class="list">
      for newcomer in waiting { <NewcomerRow newcomer={newcomer} listed={listed}/> }
    </ul>
  </div>
}

view NewcomerRow(newcomer: Newcomer, listed: List<ListedVendor>) {
  var is_deciding = false

  fn turn_away() {
    detail = "They won't be able to sign in. You can undo this under People."
    if await dialog.confirm(
      "Turn {newcomer.name} away?",
      detail: detail,
      accept: "Turn them away",
    ) {
      await Server.people.set_disabled(newcomer.account_id, true)
    }
  }

  <li>
    <div>{newcomer.name}<small>{newcomer.email}</small></div>
    <button class="ghost" aria-label="Turn {newcomer.name} away" on.click={await turn_away()}>
      "Turn away"
    </button>
    <button aria-label="Let {newcomer.name} in" on.click={@is_deciding = true}>"Let in"</button>
    if @is_deciding {
      <LetInDialog newcomer={newcomer} listed={listed} on.close={@is_deciding = false}/>
    }
  </li>
}

view LetInDialog(newcomer: Newcomer, listed: List<ListedVendor>, on.close) {
  var is_listed = false

  <dialog.Dialog aria-label="Who is {newcomer.name}?" on.close={on.close()}>
    <h2>"Who is {newcomer.name}?"</h2>
    // allow(unchecked-edit): the picker starts empty, and the server never replaces a link.
    <form
      on.submit={
        if @is_listed {
          await Server.newcomers.link(newcomer.account_id, form)
        } else {
          _ = await Server.newcomers.add_as_vendor(newcomer.account_id)
        }
      }
    >
      <div class="segmented" role="group" aria-label="Kind of vendor">
        <button type="button" aria-pressed={not @is_listed} on.click={@is_listed = false}>
          "A new vendor"
        </button>
        <button type="button" aria-pressed={@is_listed} on.click={@is_listed = true}>
          "Already listed"
        </button>
      </div>
      if @is_listed {
        <VendorPicker choices={listed.filter(vendor => not vendor.signs_in)}/>
        <p class="muted">
          "Check that {newcomer.email} is theirs, since it will see their attendance."
        </p>
      }
      <SaveOrCancel save="Let them in" on.cancel={on.close()}/>
    </form>
  </dialog.Dialog>
}
