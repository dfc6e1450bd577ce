// Where the office marks all of a day's unrecorded shifts attended, once it has seen which they
// are.
import calls { Seen }
import icons { Icon }
import time { Date }
import widgets/dialog
import widgets/toasts
import /share/shifts { long_date }
import /src/attendance
import /src/day_sheet { DaySheet }
import /src/records { BookingRow }
import ../layout { SaveOrCancel }

// The shifts to mark, in the sheet's order, and how many are left out for each reason.
data Rest {
  date: Date,
  rows: List<BookingRow> = [],
  not_started: Int = 0,
  own: Int = 0,
  asking: Int = 0,
}

fn rest_of(sheet: DaySheet) -> Rest {
  var rest = Rest { date: sheet.date }
  for row in sheet.pitches.flat_map(pitch => pitch.shifts.flat_map(slot => slot.bookings)) {
    if row.mark.attendance is not :unrecorded { continue }
    if not row.has_started {
      rest.not_started += 1
    } else if not row.may_manage {
      rest.own += 1
    } else if row.mark.is_asking {
      rest.asking += 1
    } else {
      rest.rows.push(row)
    }
  }

  rest
}

pub view MarkRest(sheet: DaySheet) {
  live current = rest_of(sheet)

  // The open list is a copy, so that it stays as it is while the sheet behind it changes.
  var listed: Rest? = none
  var was_refused = false

  fn confirm(rest: Rest) {
    @was_refused = false

    // allow(unchecked-edit): no refresh changes the open list, so it's just what they read.
    await Server.attendance.mark_rest(Seen.of(rest.rows.map(row => row.mark))) catch e {
      if e.code != "changed_elsewhere" { fail e }
      @listed = rest_of(await Server.day_sheet.of_day(rest.date))
      @was_refused = true
      return
    }

    @listed = none
    toasts.show(
      "{rest.rows.size.with_noun("shift was", "shifts were")} marked attended.",
      kind: :success,
    )
  }

  if not @current.rows.is_empty() {
    <button class="primary mark-rest" on.click={(@listed, @was_refused) = (@current, false)}>
      <Icon name={icons.check_check}/>"Mark the rest attended"
    </button>
  }
  if @listed is some(rest) {
    <RestDialog
      rest={rest}
      was_refused={@was_refused}
      on.confirm={await confirm(rest)}
      on.close={@listed = none}
    />
  }
}

view RestDialog(rest: Rest, was_refused: Bool, on.confirm, on.close) {
  <dialog.Dialog class="rest" aria-label="Mark these attended?" on.close={on.close()}>
    <hgroup>
      <h2>"Mark these attended?"</h2>
      <p>"{long_date(rest.date)} · {rest.rows.size.with_noun("shift", "shifts")}"</p>
    </hgroup>
    if rest.rows.is_empty() {
      <p class="empty">"There's nothing left to mark."</p>
    } else {
      <ul class="list" tabindex="0" aria-label="Shifts">
        for row in rest.rows {
          <li>
            <div>
              <small>"{row.pitch_name}, {row.shift.half.name}"</small>
              " " <strong>{row.vendor_name}</strong>
            </div>
          </li>
        }
      </ul>
    }
    <LeftOut count={rest.asking} why="a request to be excused is waiting"/>
    <LeftOut count={rest.own} why="a colleague has to mark your own"/>
    <LeftOut count={rest.not_started} why="it's too early to record"/>
    if was_refused {
      <p class="alert warning" role="alert">
        "Nothing was saved, since a listed shift has changed. The new list is above."
      </p>
    }
    if rest.rows.is_empty() {
      <footer><button on.click={on.close()}>"Close"</button></footer>
    } else {
      <form on.submit={await on.confirm()}>
        <SaveOrCancel save="Mark {rest.rows.size} attended" on.cancel={on.close()}/>
      </form>
    }
  </dialog.Dialog>
}

view LeftOut(count: Int, why: Str) {
  if count > 0 {
    <p class="muted">"{count.with_noun("shift was", "shifts were")} left out, since {why}."</p>
  }
}
