// What the office is told that time away doesn't cover.
import random
import test_tabs { BrowserTab, css, wait }
import server/scenarios { TestClient, becomes_true, move_clock }
import ../share/shifts { Half, Shift, Weekday, afternoon, march, morning, short_date }
import ./booking { Attendance }
import ./main { play }
import ./scene_helpers {
  Cast, add_pitch, add_usual, booked_days, cancel, cast, cast_with_a_regular, give_time_away, marks,
  recorded, reserve, unbooked_days,
}
import ./time_away { Outcome }

const usual_dates_heading = "These usual shifts aren't booked for this vendor, and don't count unless they're booked and excused by hand."

// Returns the office's tab, with the form ready to send.
fn open_form(office: TestClient, vendor_id: Str, first: Int, last: Int) -> BrowserTab {
  tab = office.open_tab("/office/vendors/{vendor_id}")
  tab.click("Time away")
  tab.type("First day", "{march(first)}")
  tab.type("Last day", "{march(last)}")
  tab
}

fn give_by_form(office: TestClient, vendor_id: Str, first: Int, last: Int) -> BrowserTab {
  tab = open_form(office, vendor_id, first, last)
  tab.click("Excuse shifts")
  tab
}

fn notice_on(tab: BrowserTab) -> List<Text> { tab.texts(css("dialog[open] p")) }

// ## Days with no booking

test "the office is told which days of time away aren't covered, until it dismisses that"
    with scenarios, test_tabs {
  set_time_limit(2m)
  runs_on = each(true, false)
  play(() => {
    Cast { office, ann, ann_id, station, .. } = cast()
    for day in 1..=7 { _ = reserve(ann, station, morning(day), ann_id) }
    tab = give_by_form(office, ann_id, 1, if runs_on { 35 } else { 7 })
    expect tab.is_visible("7 shifts were excused.")

    notice = "Mon 8 Mar to Sun 4 Apr aren't covered. ann has no booking then, so nothing counts for them on those days."
    wait(10m)
    expect tab.is_visible(notice) == runs_on
    if runs_on { tab.click("Got it") }
    expect tab.count(css("dialog[open]")) == 0 and not tab.screen().contains("covered")
  })
}

test "the days that aren't covered are shown even if the first reply is lost"
    with scenarios, test_tabs {
  play(() => {
    Cast { office, ann, ann_id, station, .. } = cast()
    _ = reserve(ann, station, morning(2), ann_id)
    tab = open_form(office, ann_id, 1, 3)
    tab.set_network(:lost_reply(1))
    tab.click("Excuse shifts")
    expect becomes_true(15s, () => tab.screen().contains("Wed 3 Mar isn't covered."))
  })
}

test "time away that runs to the end of the calendar says which year that is" with scenarios {
  play(() => {
    Cast { office, ann, ann_id, station, .. } = cast()
    _ = reserve(ann, station, morning(2), ann_id)
    (first, last) = (Date { year: 1, month: 1, day: 1 }, Date { year: 9999, month: 12, day: 31 })
    notice = office.send(Server.time_away.excuse(ann_id, first, last, false)).notice
    expect notice[0].text.starts_with("Wed 3 Mar to Fri 31 Dec 9999 aren't covered.")
  })
}

test "whatever is booked, the office is told just the days after the last booking in the time away" (
  seed: u64,
) with scenarios {
  play(() => {
    Cast { office, ann_id, bo_id, station, market, .. } = cast()
    var rng = random.new(seed), booked = List<Int>()
    _ = reserve(office, market, morning(8), bo_id)
    for day in -3..=8 {
      if rng.below(2) == 0 { continue }
      attendance = Attendance.all[if day < 1 { rng.below(4) } else { 0 }]
      shift = Shift { date: march(day), half: Half.all[rng.below(2)] }
      _ = recorded(
        office,
        [station, market][if day < 8 { rng.below(2) } else { 0 }],
        shift,
        ann_id,
        attendance,
      )
      booked.push(day)
    }

    var kept = List<(Int, Int)>()
    for _ in 0..4 {
      first = rng.below(12) - 3
      last = first + rng.below(8)
      reply = office.post_call(Server.time_away.excuse(ann_id, march(first), march(last), false))
      overlaps = kept.any(((from, to)) => max(from, first) <= min(to, last))
      expect reply.contains("That overlaps") == overlaps
      if overlaps { continue }
      if reply.status() == 200 { kept.push((first, last)) }

      latest = booked.filter(day => first <= day <= last).max() else last
      expect reply.contains("n't covered") == (latest < last)
      (from, to) = (short_date(march(latest + 1)), short_date(march(last)))
      if latest + 1 == last { expect reply.contains("{to} isn't covered.") }
      if latest + 1 < last { expect reply.contains("{from} to {to} aren't covered.") }
    }
  })
}

// ## A regular's pitch with no usual shift

fn nothing_counts_at(pitch: Str, days: Str) -> Text {
  "ann is the regular at {pitch}, but has no usual shift there. Nothing counts for them there {days}."
}

// Ann is the regular at both the station and the market.
fn cast_with_a_regular_of_both() -> Cast {
  people = cast_with_a_regular()
  _ = recorded(people.office, people.market, afternoon(-1), people.ann_id)
  people
}

test "the office is told of a regular's pitch that has no usual shift" with scenarios, test_tabs {
  set_time_limit(2m)
  (first, last, excused, days) = each(
    (1, 56, 16, "from Mon 15 Mar to Sun 25 Apr"),
    (1, 15, 16, "on Mon 15 Mar"),
    (1, 14, 16, ""),
    (20, 31, 0, "from Sat 20 Mar to Wed 31 Mar"),
  )
  play(() => {
    Cast { office, ann, ann_id, station, market, .. } = cast_with_a_regular_of_both()
    add_usual(ann, ann_id, market, [:saturday], :afternoon)
    for day in 1..=14 { _ = reserve(ann, station, morning(day), ann_id) }

    tab = give_by_form(office, ann_id, first, last)
    expect tab.is_visible("{excused} shifts were excused.")
    expected: List<Text> = if days == "" { [] } else { [nothing_counts_at("Station", days)] }
    expect notice_on(tab) == expected
  })
}

test "with no usual shifts, a pitch is only named if it has more days that aren't covered"
    with scenarios, test_tabs {
  set_time_limit(2m)
  play(() => {
    Cast { office, ann, ann_id, station, market, .. } = cast_with_a_regular_of_both()
    _ = (reserve(ann, station, morning(5), ann_id), reserve(ann, market, morning(10), ann_id))
    tab = give_by_form(office, ann_id, 1, 14)
    expect tab.is_visible("2 shifts were excused.")
    expect notice_on(tab) == [
      "Thu 11 Mar to Sun 14 Mar aren't covered. ann has no booking then, so nothing counts for them on those days.",
      nothing_counts_at("Station", "from Sat 6 Mar to Sun 14 Mar"),
    ]
  })
}

test "a pitch isn't named if it's closed, or is someone else's" with scenarios {
  play(() => {
    Cast { office, ann_id, bo_id, station, market, .. } = cast_with_a_regular_of_both()
    add_usual(office, ann_id, station, [:monday])
    add_usual(office, bo_id, market, [:monday])
    expect give_time_away(office, ann_id, 2, 2).notice
      == [Paragraph { text: nothing_counts_at("Market", "on Tue 2 Mar") }]
    office.send(Server.pitches.set_closed(market, true))
    for id in [ann_id, bo_id] { expect give_time_away(office, id, 3, 3).notice == [] }
  })
}

test "a refusal names the pitch too, unless the vendor has no booking on those days"
    with scenarios {
  play(() => {
    Cast { office, ann_id, market, .. } = cast_with_a_regular()
    refusal = "They have no unrecorded shifts on those days."
    expect give_time_away(office, ann_id, 2, 3) fails e and e.message == refusal
    _ = recorded(office, market, morning(3), ann_id, :excused)
    expect give_time_away(office, ann_id, 2, 3) fails e
      and e.message == "{refusal} {nothing_counts_at("Station", "from Tue 2 Mar to Wed 3 Mar")}"
  })
}

// ## Usual dates that nothing will book

// Ann usually has every morning, and has canceled all that were booked.
fn cast_with_a_canceled_fortnight() -> Cast {
  people = cast_with_a_regular()
  add_usual(people.ann, people.ann_id, people.station, Weekday.all)
  for day in 2..=15 { cancel(people.ann, people.ann_id, morning(day)) }
  people
}

test "the office is told of usual dates that were canceled, until it dismisses that"
    with scenarios, test_tabs {
  set_time_limit(2m)
  play(() => {
    Cast { office, ann_id, .. } = cast_with_a_canceled_fortnight()
    tab = give_by_form(office, ann_id, 2, 15)
    expect tab.is_visible("0 shifts were excused.") and booked_days(office, ann_id) == []

    wait(10m)
    expect notice_on(tab) == [
      usual_dates_heading,
      "Station, morning: Tue 2 Mar, Wed 3 Mar, Thu 4 Mar, Fri 5 Mar, Sat 6 Mar, Sun 7 Mar, Mon 8 Mar, Tue 9 Mar, Wed 10 Mar, Thu 11 Mar, Fri 12 Mar, Sat 13 Mar, Sun 14 Mar, Mon 15 Mar.",
    ]
    tab.click("Got it")
    expect tab.count(css("dialog[open]")) == 0
  })
}

test "usual dates that haven't been tried yet need no notice" with scenarios {
  play(() => {
    Cast { office, ann_id, .. } = cast_with_a_canceled_fortnight()
    expect give_time_away(office, ann_id, 16, 31) == Outcome { excused: 0, notice: [] }
  })
}

test "the office is told of a usual date that's taken, but not by whom, or of one that's booked again"
    with scenarios, test_tabs {
  set_time_limit(2m)
  (books_again, excused, dates) = each((false, 2, "Wed 3 Mar, Fri 12 Mar"), (true, 3, "Wed 3 Mar"))
  play(() => {
    Cast { office, ann, ann_id, bo, bo_id, station, .. } = cast_with_a_regular()
    _ = reserve(bo, station, morning(3), bo_id)
    add_usual(ann, ann_id, station, [:wednesday, :friday])
    cancel(ann, ann_id, morning(12))
    if books_again { _ = reserve(ann, station, morning(12), ann_id) }
    expect unbooked_days(ann, ann_id) == [3]  // The usual week leaves out what she canceled.

    tab = give_by_form(office, ann_id, 1, 31)
    expect tab.is_visible("{excused} shifts were excused.")
    expect notice_on(tab) == [usual_dates_heading, "Station, morning: {dates}."]
  })
}

// ## The whole notice

test "the notice names a regular's pitches first, and then usual dates, with mornings first"
    with scenarios, test_tabs {
  set_time_limit(2m)
  play(() => {
    Cast { office, ann, ann_id, station, .. } = cast_with_a_regular_of_both()
    add_usual(ann, ann_id, station, [:wednesday])
    add_usual(ann, ann_id, station, [:tuesday], :afternoon)
    for shift in [afternoon(2), morning(10)] { cancel(ann, ann_id, shift) }

    tab = give_by_form(office, ann_id, 2, 12)
    expect marks(ann, ann_id) == ["3 excused", "9 excused"]
    expect notice_on(tab) == [
      nothing_counts_at("Market", "from Tue 2 Mar to Fri 12 Mar"),
      usual_dates_heading,
      "Station, morning: Wed 10 Mar.",
      "Station, afternoon: Tue 2 Mar.",
    ]
  })
}

test "days with no booking that are all next year's have no year, though a pitch's days do"
    with scenarios, test_tabs {
  set_time_limit(2m)
  today = 302  // 27 December
  play(() => {
    move_clock(24h * (today - 1))
    Cast { office, ann, ann_id, station, market, .. } = cast()
    _ = recorded(office, station, morning(today - 1), ann_id)
    _ = reserve(ann, station, morning(today + 2), ann_id)
    _ = reserve(ann, market, morning(today + 4), ann_id)
    expect notice_on(give_by_form(office, ann_id, today, today + 14)) == [
      "Sat 1 Jan to Mon 10 Jan aren't covered. ann has no booking then, so nothing counts for them on those days.",
      nothing_counts_at("Station", "from Thu 30 Dec to Mon 10 Jan 2028"),
    ]
  })
}

test "the notice fits a phone" with scenarios, test_tabs {
  set_time_limit(2m)
  play(() => {
    Cast { office, ann_id, .. } = cast_with_a_canceled_fortnight()
    tab = give_by_form(office, ann_id, 2, 15)
    tab.resize(360, 640)
    (dialog, button) = (tab.bounding_box(css("dialog[open]")), tab.bounding_box("Got it"))
    expect dialog.x >= 0.0 and dialog.x + dialog.width <= 360.0
    expect dialog.y >= 0.0 and button.y + button.height <= 640.0
    expect tab.bounding_boxes(css("dialog[open] p")).all(it => it.width >= 240.0)
    expect not tab.overflows_horizontally(css("dialog[open]"))
  })
}

test "a notice that's longer than a phone opens at its start, and can be dismissed"
    with scenarios, test_tabs {
  set_time_limit(2m)
  play(() => {
    Cast { office, ann_id, .. } = cast_with_a_canceled_fortnight()
    for day in -16..=-7 {
      _ = recorded(office, add_pitch(office, "{"W".repeat(57)}{day}"), morning(day), ann_id)
    }

    tab = open_form(office, ann_id, 2, 15)
    tab.resize(360, 640)
    tab.click("Excuse shifts")
    expect notice_on(tab).size == 12 and tab.bounding_box(css("dialog[open] h2")).y >= 0.0
    expect not tab.overflows_horizontally(css("dialog[open]"))
    tab.click("Got it")
    expect tab.count(css("dialog[open]")) == 0
  })
}
