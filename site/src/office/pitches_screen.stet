// The office's list of pitches.
import icons { Icon }
import extra/data_table
import /src/pitches
import ../layout { Shell }
import ./pitch_forms { NewPitchDialog }

view PitchesScreen() at "/office/pitches" in Shell {
  live listed = await Server.pitches.list()
  live columns = [
    data_table.column("details.name", "Pitch"),
    data_table.column("details.area", "Area"),
    data_table.column("regular", "Regular"),
    data_table.column("is_closed", "Status"),
  ]
  live table = data_table.table(@listed, pitch => pitch.id, @columns)
  var is_adding = false

  <title>"Pitches"</title>
  <header>
    <h1>"Pitches"</h1>
    <button class="primary" on.click={@is_adding = true}>
      <Icon name={icons.plus}/>"Add a pitch"
    </button>
  </header>
  <div class="table-search"><data_table.Search table={@table}/></div>
  <data_table.Table
    table={@table}
    label="Pitches"
    empty="Add the first corner that vendors can book."
  >
    view cell(pitch, field) {
      match field {
        "details.name" => <a class="row-link" href="/office/pitches/{pitch.id}">
          {pitch.details.name}
        </a>
        "regular" => if pitch.regular is some(name) {
          <span class="regular-mark"><Icon name={icons.star}/>{name}</span>
        } else {
          <span class="muted">"Nobody yet"</span>
        }
        "is_closed" => <span class="status" class.success={not pitch.is_closed}>
          if pitch.is_closed { "Closed" } else { "In use" }
        </span>
        else => "{@table.cell_text(pitch, field)}"
      }
    }
  </data_table.Table>
  if @table.page_count > 1 { <data_table.Footer table={@table}/> }
  if @is_adding { <NewPitchDialog on.close={@is_adding = false}/> }
}
