// One vendor, as the office sees them.
import widgets/dialog
import /src/away_notice { Paragraph }
import /src/history
import /src/newcomers
import /src/vendors { ListedVendor }
import ../history_table { HistoryTable }
import ../layout { Shell }
import ../progress_card { ProgressCard, SquaresKey }
import ../times_away { TimesAway }
import ../usual_week_section { UsualWeekSection }
import ./time_away_dialog { TimeAwayDialog, UncoveredDialog }
import ./vendor_forms { EditVendorDialog }

view VendorScreen(id: Text) at "/office/vendors/{id}" in Shell {
  live vendor = await Server.vendors.one(id)
  live record = await Server.history.of_vendor(id)
  var is_excusing = false
  var notice: List<Paragraph> = []

  <title>{@vendor.details.name}</title>
  <VendorHeader vendor={@vendor} may_manage={@record.may_manage}/>
  <TimesAway rows={@record.times_away} today={@record.today} may_end={@record.may_manage}/>
  if not @record.pitches.is_empty() {
    <div class="cards">
      for progress in @record.pitches {
        <ProgressCard progress={progress} title={progress.pitch_name}>
          <a
            href="/office/pitches/{progress.pitch_id}"
            aria-label="Standings on {progress.pitch_name}"
          >
            "Standings"
          </a>
        </ProgressCard>
      }
    </div>
    <SquaresKey/>
  }
  <UsualWeekSection title="Usual week" vendor_id={id} rows={@record.usual_week}/>
  <section>
    <header>
      <h2>"Shifts"</h2>
      if @record.may_manage {
        <button on.click={@is_excusing = true}>"Time away"</button>
      }
    </header>
    <HistoryTable rows={@record.shifts}/>
  </section>
  if @is_excusing {
    <TimeAwayDialog
      vendor={@vendor}
      usual_week={@record.usual_week}
      today={@record.today}
      on.uncovered={@notice = value}
      on.close={@is_excusing = false}
    />
  }
  if not @notice.is_empty() {
    <UncoveredDialog notice={@notice} on.close={@notice = []}/>
  }
}

view VendorHeader(vendor: ListedVendor, may_manage: Bool) {
  live details = vendor.details
  var is_editing = false

  fn mark_as_left() {
    detail = "They won't be able to book, or be any pitch's regular. Shifts that are already booked stay booked, unless you cancel them."
    if await dialog.confirm("Has {@details.name} left?", detail: detail, accept: "They've left") {
      await Server.vendors.set_left(vendor.id, true)
    }
  }

  fn unlink() {
    detail = "That account will no longer see {@details.name}'s shifts. Their record stays."
    if await dialog.confirm("Unlink their account?", detail: detail, accept: "Unlink it") {
      await Server.newcomers.unlink(vendor.id)
    }
  }

  <header>
    <hgroup>
      <h1>{@details.name}</h1>
      <p>
        if not @details.badge.is_blank() { "Badge {@details.badge} · " }
        if vendor.signs_in { "Books online" } else { "Books through the office" }
      </p>
    </hgroup>
    if may_manage {
      if vendor.signs_in {
        <button class="ghost" on.click={await unlink()}>"Unlink account"</button>
      }
      if vendor.has_left {
        <button on.click={await Server.vendors.set_left(vendor.id, false)}>"Welcome back"</button>
      } else {
        <button class="ghost" on.click={await mark_as_left()}>"Mark as left"</button>
      }
      <button on.click={@is_editing = true}>"Edit"</button>
    }
  </header>
  if not may_manage {
    <p class="alert">
      "This is your own record, so a colleague has to edit it, mark your shifts or give you time away."
    </p>
  }
  if vendor.has_left {
    <p class="alert warning">"{@details.name} has left, so they can't be booked."</p>
  }
  if @is_editing {
    <EditVendorDialog vendor={vendor} on.close={@is_editing = false}/>
  }
}
