// Where usual shifts are added, for several weekdays at once.
import text_search
import widgets/combobox
import widgets/dialog
import /share/shifts { Half, Weekday }
import /src/board
import /src/usual_week
import ./layout { SaveOrCancel }

pub view UsualDialog(vendor_id: Text, on.close) {
  <dialog.Dialog aria-label="New usual shifts" on.close={on.close()}>
    <h2>"New usual shifts"</h2>
    <p class="muted">
      "Each date is tried once, as soon as it can be booked. One that's taken, or is canceled later, has to be booked by hand."
    </p>
    <form
      on.submit={
        await Server.usual_week.add(vendor_id, form)
        await on.close()
      }
    >
      <PitchPicker/>
      <fieldset class="choices" name="weekdays">
        <legend>"Days"</legend>
        for weekday in Weekday.all {
          <label>
            <input type="checkbox" name="weekdays" value={weekday.name}/>{weekday.label}
          </label>
        }
      </fieldset>
      <fieldset class="choices" name="half">
        <legend>"Time"</legend>
        for half in Half.all {
          <label><input type="radio" name="half" value={half.name} required/>{half.label}</label>
        }
      </fieldset>
      <SaveOrCancel save="Add" on.cancel={on.close()}/>
    </form>
  </dialog.Dialog>
}

// Gives its form a `pitch_id`.
view PitchPicker() {
  var typed = ""
  live pitches = Server.board.open_pitches()
  live options = @pitches.map(listed => {
    listed
      .filter(pitch => text_search.contains(pitch.name, @typed))
      .map(pitch => combobox.Option { value: pitch.id, label: pitch.name })
  })

  <div class="picker">
    <label for="pitch">"Pitch"</label>
    <combobox.SearchableSelect
      id="pitch"
      name="pitch_id"
      options={@options}
      placeholder="Choose a pitch, or type its name"
      not_an_option="Choose a pitch from the list."
      on.search={@typed = value}
      required
    />
  </div>
}
