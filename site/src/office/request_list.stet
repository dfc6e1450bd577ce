// The vendors who have asked to be excused, and are waiting for an answer.
import calls
import /src/attendance
import /src/excuses
import /src/records { BookingRow }

pub view RequestList(rows: List<BookingRow>) {
  <div class="card inbox">
    <h2>"Asking to be excused"</h2>
    <ul class="list">
      for row in rows { <RequestRow row={row}/> }
    </ul>
  </div>
}

view RequestRow(row: BookingRow) {
  live decision = calls.deciding_on(row.mark)
  live subject = "{row.vendor_name}, {row.shift.text()}"

  <li>
    <div>
      <span><strong>{row.vendor_name}</strong>" " <q>{row.mark.reason else ""}</q></span>
      <small>
        "{row.pitch_name} · {row.shift.text()}"
        if row.mark.attendance is :missed { " · marked as missed" }
      </small>
    </div>
    if row.may_manage {
      <button
        class="ghost"
        aria-label="Decline {@subject}"
        on.click={await Server.excuses.decline(@decision.seen)}
      >
        "Decline"
      </button>
      <button
        aria-label="Excuse {@subject}"
        on.click={await Server.attendance.record(@decision.seen, :excused)}
      >
        "Excuse"
      </button>
    } else {
      <small class="muted">"A colleague has to answer this."</small>
    }
  </li>
}
