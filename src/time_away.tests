import random
import test_tabs { BrowserTab, css, wait }
import server/scenarios { TestClient, becomes_true, move_clock }
import ../share/shifts { Half, afternoon, day_of, march, morning, short_date }
import ./booking { Attendance }
import ./history
import ./home
import ./main { play }
import ./scene_helpers { Cast, cast, days_away, recorded, reserve }
import ./standings

test "time away excuses just that vendor's unrecorded shifts on those days"
    with scenarios, test_tabs {
  play(() => {
    Cast { office, ann_id, bo_id, station, market, .. } = cast()
    _ = recorded(office, station, morning(1), ann_id, :missed)
    for shift in [afternoon(0), afternoon(1), afternoon(3), morning(4)] {
      _ = reserve(office, station, shift, ann_id)
    }

    _ = reserve(office, market, morning(2), bo_id)

    tab = office.open_tab("/office/vendors/{ann_id}")
    tab.click("Time away")
    tab.type("Last day", "2027-02-27")
    tab.click("Excuse shifts")
    expect tab.is_visible("The last day can't be before the first.")
    tab.type("Last day", "2027-03-03")
    tab.click("Excuse shifts")
    expect tab.is_visible("2 shifts were excused.")
    expect tab.texts(css("tbody .badge"))
      == ["Booked", "Excused", "Excused", "Missed", "Not recorded yet"]
    expect office.send(Server.history.of_vendor(bo_id)).shifts[0].mark.attendance is :unrecorded
    expect office.send(Server.time_away.excuse(ann_id, march(1), march(3), false)) fails e
      and e.message == "That overlaps the time away that ann was given for Mon 1 Mar to Wed 3 Mar."
    expect office.send(Server.time_away.excuse(ann_id, march(5), march(6), false)) fails e
      and e.message == "They have no unrecorded shifts on those days."
    expect days_away(office, ann_id) == [(1, 3)]
  })
}

test "time away is kept, and its vendor and the office see it through its last day" with scenarios {
  play(() => {
    Cast { office, ann, ann_id, bo, bo_id, station, .. } = cast()
    for day in [2, 4] { _ = reserve(ann, station, morning(day), ann_id) }
    _ = reserve(bo, station, morning(3), bo_id)
    for (id, first, last) in [(ann_id, 4, 9), (ann_id, 2, 3), (bo_id, 3, 4)] {
      _ = office.send(Server.time_away.excuse(id, march(first), march(last), false))
    }

    move_clock(24h * 2 + 14h)
    expect days_away(office, ann_id) == [(2, 3), (4, 9)] and days_away(bo, bo_id) == [(3, 4)]
    expect ann.send(Server.home.overview())?.times_away
      == office.send(Server.history.of_vendor(ann_id)).times_away
    move_clock(1h)
    expect days_away(ann, ann_id) == [(4, 9)]
    expect office.send(Server.time_away.excuse(ann_id, march(1), march(2), false)) fails e
      and e.message.ends_with("was given for Tue 2 Mar to Wed 3 Mar.")
  })
}

test "a regular keeps their pitch through a week away, though a stand-in works every shift"
    with scenarios {
  play(() => {
    Cast { office, ann_id, bo_id, station, .. } = cast()
    _ = recorded(office, station, morning(0), ann_id)
    for day in 2..=7 { _ = reserve(office, station, morning(day), ann_id) }
    expect office.send(Server.time_away.excuse(ann_id, march(2), march(7), true)).excused == 6

    move_clock(24h * 6)
    for day in 2..=7 { _ = recorded(office, station, morning(day), bo_id) }
    standings = office.send(Server.standings.of_pitch(station))
    expect standings.map(it => (it.name, it.shifts)) == [("ann", 7), ("bo", 6)]
  })
}

test "a vendor who is back early can book elsewhere, though a stand-in has their pitch"
    with scenarios, test_tabs {
  play(() => {
    Cast { office, ann, ann_id, bo, bo_id, station, market } = cast()
    _ = reserve(ann, station, morning(4), ann_id)
    _ = office.send(Server.time_away.excuse(ann_id, march(1), march(7), true))
    _ = reserve(bo, station, morning(4), bo_id)

    tab = office.open_tab("/office/vendors/{ann_id}")
    tab.click("Cancel ann, Thu 4 Mar, morning")
    tab.click("Cancel the shift")
    _ = reserve(ann, market, morning(4), ann_id)
    expect bo.send(Server.history.mine()).shifts.map(row => row.pitch_name) == ["Station"]
  })
}

// Returns the office's tab, with the form ready to send for time away from today.
fn fill_in_time_away(office: TestClient, vendor_id: Str, last_day: Int) -> BrowserTab {
  tab = office.open_tab("/office/vendors/{vendor_id}")
  tab.click("Time away")
  tab.type("Last day", "{march(last_day)}")
  tab
}

test "the office is told which days of time away aren't covered, until it dismisses that"
    with scenarios, test_tabs {
  set_time_limit(2m)
  runs_on = each(true, false)
  play(() => {
    Cast { office, ann, ann_id, station, .. } = cast()
    for day in 1..=7 { _ = reserve(ann, station, morning(day), ann_id) }
    tab = fill_in_time_away(office, ann_id, if runs_on { 35 } else { 7 })
    tab.click("Excuse shifts")
    expect tab.is_visible("7 shifts were excused.")

    notice = "Mon 8 Mar to Sun 4 Apr aren't covered. ann has no booking then, so nothing counts for them on those days."
    wait(10m)
    expect tab.is_visible(notice) == runs_on
    if runs_on { tab.click("Got it") }
    expect tab.count(css("dialog[open]")) == 0 and not tab.screen().contains("covered")
  })
}

test "the days that aren't covered are shown even if the first reply is lost"
    with scenarios, test_tabs {
  play(() => {
    Cast { office, ann, ann_id, station, .. } = cast()
    _ = reserve(ann, station, morning(2), ann_id)
    tab = fill_in_time_away(office, ann_id, 3)
    tab.set_network(:lost_reply(1))
    tab.click("Excuse shifts")
    expect becomes_true(15s, () => tab.screen().contains("Wed 3 Mar isn't covered."))
  })
}

test "time away that runs to the end of the calendar says which year that is" with scenarios {
  play(() => {
    Cast { office, ann, ann_id, station, .. } = cast()
    _ = reserve(ann, station, morning(2), ann_id)
    (first, last) = (Date { year: 1, month: 1, day: 1 }, Date { year: 9999, month: 12, day: 31 })
    notice = office.send(Server.time_away.excuse(ann_id, first, last, false)).notice else ""
    expect notice.starts_with("Wed 3 Mar to Fri 31 Dec 9999 aren't covered.")
  })
}

test "whatever is booked, the office is told just the days after the last booking in the time away" (
  seed: u64,
) with scenarios {
  play(() => {
    Cast { office, ann_id, bo_id, station, market, .. } = cast()
    var rng = random.new(seed), booked = List<Int>()
    _ = reserve(office, market, morning(8), bo_id)
    for day in -3..=8 {
      if rng.below(2) == 0 { continue }
      attendance = Attendance.all[if day < 1 { rng.below(4) } else { 0 }]
      shift = Shift { date: march(day), half: Half.all[rng.below(2)] }
      _ = recorded(
        office,
        [station, market][if day < 8 { rng.below(2) } else { 0 }],
        shift,
        ann_id,
        attendance,
      )
      booked.push(day)
    }

    var kept = List<(Int, Int)>()
    for _ in 0..4 {
      first = rng.below(12) - 3
      last = first + rng.below(8)
      reply = office.post_call(Server.time_away.excuse(ann_id, march(first), march(last), false))
      overlaps = kept.any(((from, to)) => max(from, first) <= min(to, last))
      expect reply.contains("That overlaps") == overlaps
      if overlaps { continue }
      if reply.status() == 200 { kept.push((first, last)) }

      latest = booked.filter(day => first <= day <= last).max() else last
      expect reply.contains("n't covered") == (latest < last)
      (from, to) = (short_date(march(latest + 1)), short_date(march(last)))
      if latest + 1 == last { expect reply.contains("{to} isn't covered.") }
      if latest + 1 < last { expect reply.contains("{from} to {to} aren't covered.") }
    }
  })
}
