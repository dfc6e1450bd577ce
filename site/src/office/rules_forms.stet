// The forms in which an admin sets the house rules.
import editing { Draft }
import text_search
import widgets/combobox { Option }
import widgets/toasts
import /src/house_rules
import /src/state { Periods }
import ../layout { Field }

const most_zones_offered = 50

pub view PeriodsForm(periods: Periods) {
  var draft = Draft.of(periods)

  <form
    edits={edit @draft}
    key="periods"
    on.submit={
      await Server.house_rules.set_periods(form)
      toasts.show("The periods have been saved.", kind: :success)
    }
  >
    <Field
      label="Days that count as recent"
      type="number"
      value={edit @draft.recent_days}
      required
    />
    <Field label="Days ahead for anyone" type="number" value={edit @draft.open_days} required/>
    <Field
      label="Days ahead for the regular"
      type="number"
      value={edit @draft.regular_days}
      required
    />
    <p class="muted">
      "A change takes effect at once. It may change who is the regular, but cancels nothing."
    </p>
    <footer><button>"Save periods"</button></footer>
  </form>
}

pub view ZoneForm(zone: Text) {
  var typed = ""
  live zones = Server.house_rules.zones()
  live options = @zones.map(names => matching(names, @typed))

  // allow(unchecked-edit): the zone is the only field, so saving it can't undo anything else.
  <form
    on.submit={
      await Server.house_rules.set_zone(form)
      toasts.show("The time zone has been saved.", kind: :success)
    }
  >
    <div class="picker">
      <label for="zone">"Time zone"</label>
      <combobox.SearchableSelect
        id="zone"
        name="zone"
        options={@options}
        initial={Option { value: zone, label: zone }}
        on.search={@typed = value}
        required
      />
    </div>
    <p class="muted">"Days and shifts begin and end by this clock. Type the nearest large city."</p>
    <footer><button>"Save time zone"</button></footer>
  </form>
}

fn matching(names: [Text], typed: Str) -> List<Option> {
  var found = names.filter(name => text_search.contains(name, typed.replace(" ", "_")))
  found.truncate(most_zones_offered)
  found.map(name => Option { value: name, label: name })
}
