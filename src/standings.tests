import calls { Edit, Seen }
import random
import test_tabs { css }
import server/scenarios { kill, move_clock, start }
import ../share/shifts { Half, afternoon, march, morning }
import ./attendance { Mark }
import ./booking { Attendance }
import ./bookings
import ./history
import ./home
import ./house_rules
import ./main { play }
import ./plain_book { Line, PlainBook }
import ./scene_helpers { Cast, add_vendor, cast, recorded, reserve }
import ./state { Periods }
import ./vendors

test "the office sees who is in the running for a pitch, in order" with scenarios, test_tabs {
  play(() => {
    Cast { office, ann_id, bo_id, station, .. } = cast()
    cy_id = add_vendor(office, "Cy")
    _ = recorded(office, station, morning(-9), cy_id)
    for day in [-3, -2] {
      _ = (
        recorded(office, station, afternoon(day), ann_id),
        recorded(office, station, morning(day), bo_id, :excused),
      )
    }

    _ = recorded(office, station, morning(0), ann_id, :missed)
    tab = office.open_tab("/office/pitches")
    expect tab.texts(css("tbody td:nth-child(3)")) == ["Nobody yet", "bo"]

    tab.click("Station")
    expect tab.texts(css("tbody td")) == [
      "bo", "2", "Thu 25 Feb 2027", "The regular",
      "ann", "2", "Thu 25 Feb 2027", "1 more",
      "Cy", "1", "Fri 19 Feb 2027", "1 more",
    ]
    expect tab.attribute(css("tr:nth-child(3) .count i"), "style").map(it => it.contains("50%"))
      == true
  })
}

test "through a busy week or so, every record and figure is what a plain book says" (seed: u64)
    with scenarios {
  set_time_limit(5m)
  play(() => {
    people = cast()
    vendor_ids: List<Text> = [people.ann_id, people.bo_id, add_vendor(people.office, "cy")]
    var plain = PlainBook { vendor_ids }, rng = random.new(seed)
    for _ in 0..40 {
      (step, vendor_id) = (rng.below(13), vendor_ids[rng.below(3)])
      if step < 4 or plain.lines.is_empty() {
        (day, half) = (plain.day + [-6, 0, 1][rng.below(3)], Half.all[rng.below(2)])
        book_in_both(people, edit plain, Line {
          id: "",
          vendor_id,
          pitch_id: people.station,
          day,
          half,
        })
      }

      if plain.lines.is_empty() { continue }

      // Most new bookings are recorded at once, so that the regular often changes.
      match step {
        0..=2 => record_in_both(people, edit plain, plain.lines.size - 1, Attendance.all[step + 1])
        3..=5 => record_in_both(
          people,
          edit plain,
          rng.below(plain.lines.size),
          Attendance.all[rng.below(4)],
        )
        6 | 7 => free_in_both(people, edit plain, rng.below(plain.lines.size))
        8 => leave_or_return(people, edit plain, vendor_id)
        9 => set_period(people, edit plain, 7 + rng.below(3))
        10 => mark_rest_in_both(people, edit plain, plain.lines[rng.below(plain.lines.size)].day)
        else => pass_hours(edit plain, [4, 10, 24, 48][rng.below(4)])
      }

      expect_same_screens(people, plain)
    }

    kill()
    start([])
    expect_same_screens(people, plain)
  })
}

fn book_in_both(people: Cast, edit plain: PlainBook, line: Line) {
  if plain.clashes(line) or plain.left.has(line.vendor_id) {
    expect reserve(people.office, line.pitch_id, line.shift(), line.vendor_id) fails e
      and e.kind is :invalid
    return
  }

  id = reserve(people.office, line.pitch_id, line.shift(), line.vendor_id)
  plain.lines.push(Line { ..line, id })
}

fn seen(line: Line) -> Seen<Mark> {
  Seen.of(Mark { booking_id: line.id, attendance: line.attendance, is_released: line.is_released })
}

fn record_in_both(people: Cast, edit plain: PlainBook, at: Int, attendance: Attendance) {
  var line = plain.lines.remove(at)
  recording = Server.attendance.record(seen(line), attendance)
  is_absent = attendance is :missed | :excused
  is_too_soon = attendance is :attended | :missed and not plain.has_started(line)
  if is_too_soon or (not is_absent and plain.clashes(line)) {
    expect people.office.send(recording) fails e and e.kind is :invalid
  } else {
    people.office.send(recording)
    line = Line { ..line, attendance, is_released: line.is_released and is_absent }
  }

  plain.lines.insert(at, line)
}

fn mark_rest_in_both(people: Cast, edit plain: PlainBook, day: Int) {
  var listed = List<Mark>()
  for at, line in copy plain.lines {
    if line.day == day and line.attendance is :unrecorded and plain.has_started(line) {
      listed.push(seen(line).value)
      plain.lines[at].attendance = :attended
    }
  }

  people.office.send(Server.attendance.mark_rest(Seen.of(listed)))
}

// Cancels a shift that's unrecorded or released, or releases an absence.
fn free_in_both(people: Cast, edit plain: PlainBook, at: Int) {
  if plain.lines[at].is_released {
    return people.office.send(Server.attendance.cancel_released(seen(plain.lines.remove(at))))
  }

  releasing = Server.attendance.release(seen(plain.lines[at]))
  match plain.lines[at].attendance {
    :unrecorded => people.office.send(Server.bookings.cancel(plain.lines.remove(at).id))
    :attended => {
      expect people.office.send(releasing) fails e and e.kind is :invalid
    }
    :missed | :excused => {
      people.office.send(releasing)
      plain.lines[at].is_released = true
    }
  }
}

fn leave_or_return(people: Cast, edit plain: PlainBook, vendor_id: Str) {
  leaves = not plain.left.has(vendor_id)
  people.office.send(Server.vendors.set_left(vendor_id, leaves))
  if leaves { plain.left.push(vendor_id) } else { plain.left.retain(id => id != vendor_id) }
}

fn set_period(people: Cast, edit plain: PlainBook, recent_days: Int) {
  change = Edit.of(Periods { recent_days: plain.recent_days }, Periods { recent_days })
  _ = people.office.send(Server.house_rules.set_periods(change))
  plain.recent_days = recent_days
}

fn pass_hours(edit plain: PlainBook, hours: Int) {
  move_clock(1h * hours)
  plain.day += (plain.hour + hours) / 24
  plain.hour = (plain.hour + hours) % 24
}

fn expect_same_screens(people: Cast, plain: PlainBook) {
  Cast { office, ann, ann_id, bo, bo_id, station, .. } = people
  for id in plain.vendor_ids {
    booked = plain.lines
      .filter(line => line.vendor_id == id)
      .sorted_by(line => (-line.day, line.half is :morning))
    expect office.send(Server.history.of_vendor(id)).shifts.map(row => (row.shift, row.mark))
      == booked.map(line => (line.shift(), seen(line).value))
  }

  for (vendor, id) in [(ann, ann_id), (bo, bo_id)] {
    cards = plain.selling().filter(it => it == id).map(it => plain.card(station, "Station", it))
    expect vendor.send(Server.home.overview())?.pitches
      == cards.filter(card => not card.recent.is_empty())
  }

  expect office.send(Server.standings.of_pitch(station))
      .map(it => (it.vendor_id, it.shifts, it.started, it.needed))
    == plain_table(plain, station)
}

fn plain_table(plain: PlainBook, pitch_id: Str) -> List<(Text, Int, Date, Int)> {
  plain.selling()
    .filter(id => not plain.counted(pitch_id, id).is_empty())
    .filter_map(id => plain.start(pitch_id, id))
    .sorted_by(first => (first.day, first.half is :afternoon, first.id))
    .map(first => {
      id = first.vendor_id
      (id, Int(plain.counted(pitch_id, id).size), march(first.day), plain.needs(pitch_id, id))
    })
    .sorted_by(((_, shifts, _, _)) => -shifts)
}
