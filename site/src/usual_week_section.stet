// A vendor's usual week, as they and the office both see it.
import widgets/dialog
import /share/shifts { short_date }
import /src/usual_booking { Pause }
import /src/usual_week { UsualRow }
import ./usual_dialog { UsualDialog }

pub view UsualWeekSection(title: Str, vendor_id: Text, rows: List<UsualRow>) {
  var is_adding = false

  <section>
    <header>
      <h2>{title}</h2><button on.click={@is_adding = true}>"Add usual shifts"</button>
    </header>
    if rows.is_empty() {
      <p class="muted">"There are no usual shifts yet. They're booked automatically each week."</p>
    } else {
      <ul class="list usual-week">
        for row in rows { <UsualItem row={row}/> }
      </ul>
    }
  </section>
  if @is_adding {
    <UsualDialog vendor_id={vendor_id} on.close={@is_adding = false}/>
  }
}

view UsualItem(row: UsualRow) {
  fn remove() {
    is_sure = await dialog.confirm(
      "Remove {row.weekly.text()}, {row.pitch_name}?",
      detail: "No more of its dates will be booked. Those that are already booked stay booked.",
      accept: "Remove it",
      is_destructive: true,
    )
    if is_sure { await Server.usual_week.remove(row.id) }
  }

  <li>
    <div>
      <strong>{row.weekly.text()}</strong>
      <small>{row.pitch_name}</small>
      if row.pause is some(pause) { <p class="warning">"Paused, since {reason(pause)}."</p> }
      if row.is_waiting {
        <p class="muted">"Its next dates will be tried at midnight."</p>
      }
      if not row.unbooked.is_empty() {
        <p class="danger">"Couldn't be booked: {row.unbooked.map(short_date).join(", ")}."</p>
      }
    </div>
    <button class="ghost small" aria-label="Remove {row.weekly.text()}" on.click={await remove()}>
      "Remove"
    </button>
  </li>
}

table reason(pause: Pause) -> Str {
  :vendor_left    => "the vendor has left"
  :pitch_closed   => "the pitch is closed"
  :nothing_counts => "it needs a recent shift there that was attended or excused"
}
