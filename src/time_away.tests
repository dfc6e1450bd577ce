// Giving time away and ending it. away_notice.tests has what the office is told that it doesn't
// cover.
import calls { Seen }
import codec
import tasks
import test_tabs { css, wait }
import server/scenarios { TestClient, move_clock }
import ../share/shifts { Weekday, afternoon, day_of, march, morning }
import ./account { signed_in }
import ./attendance { Mark }
import ./board
import ./bookings
import ./history
import ./home
import ./main { play }
import ./people { promote }
import ./pitches
import ./scene_helpers {
  Cast, add_usual, booking_id_of, cast, cast_with_a_regular, days_away, give_time_away, mark, marks,
  pass_days, recorded, reserve, unbooked_days, week_of,
}
import ./standings

// ## Shifts that are already booked

test "time away excuses just that vendor's unrecorded shifts on those days"
    with scenarios, test_tabs {
  play(() => {
    Cast { office, ann_id, bo_id, station, market, .. } = cast()
    _ = recorded(office, station, morning(1), ann_id, :missed)
    for shift in [afternoon(0), afternoon(1), afternoon(3), morning(4)] {
      _ = reserve(office, station, shift, ann_id)
    }

    _ = reserve(office, market, morning(2), bo_id)

    tab = office.open_tab("/office/vendors/{ann_id}")
    tab.click("Time away")
    tab.type("Last day", "2027-02-27")
    tab.click("Excuse shifts")
    expect tab.is_visible("The last day can't be before the first.")
    tab.type("Last day", "2027-03-03")
    tab.click("Excuse shifts")
    expect tab.is_visible("2 shifts were excused.")
    expect tab.texts(css("tbody .badge"))
      == ["Booked", "Excused", "Excused", "Missed", "Not recorded yet"]
    expect office.send(Server.history.of_vendor(bo_id)).shifts[0].mark.attendance is :unrecorded
    expect office.send(Server.time_away.excuse(ann_id, march(1), march(3), false)) fails e
      and e.message == "That overlaps the time away that ann was given for Mon 1 Mar to Wed 3 Mar."
    expect office.send(Server.time_away.excuse(ann_id, march(5), march(6), false)) fails e
      and e.message == "They have no unrecorded shifts on those days."
    expect days_away(office, ann_id) == [(1, 3)]
  })
}

test "time away is kept, and its vendor and the office see it through its last day" with scenarios {
  play(() => {
    Cast { office, ann, ann_id, bo, bo_id, station, .. } = cast()
    for day in [2, 4] { _ = reserve(ann, station, morning(day), ann_id) }
    _ = reserve(bo, station, morning(3), bo_id)
    for (id, first, last) in [(ann_id, 4, 9), (ann_id, 2, 3), (bo_id, 3, 4)] {
      _ = office.send(Server.time_away.excuse(id, march(first), march(last), false))
    }

    move_clock(24h * 2 + 14h)
    expect days_away(office, ann_id) == [(2, 3), (4, 9)] and days_away(bo, bo_id) == [(3, 4)]
    expect ann.send(Server.home.overview())?.times_away
      == office.send(Server.history.of_vendor(ann_id)).times_away
    move_clock(1h)
    expect days_away(ann, ann_id) == [(4, 9)]
    expect office.send(Server.time_away.excuse(ann_id, march(1), march(2), false)) fails e
      and e.message.ends_with("was given for Tue 2 Mar to Wed 3 Mar.")
  })
}

test "a regular keeps their pitch through a week away, though a stand-in works every shift"
    with scenarios {
  play(() => {
    Cast { office, ann_id, bo_id, station, .. } = cast()
    _ = recorded(office, station, morning(0), ann_id)
    for day in 2..=7 { _ = reserve(office, station, morning(day), ann_id) }
    expect office.send(Server.time_away.excuse(ann_id, march(2), march(7), true)).excused == 6

    move_clock(24h * 6)
    for day in 2..=7 { _ = recorded(office, station, morning(day), bo_id) }
    standings = office.send(Server.standings.of_pitch(station))
    expect standings.map(it => (it.name, it.shifts)) == [("ann", 7), ("bo", 6)]
  })
}

// ## Usual shifts

test "time away covers what the office adds later, but not what its vendor does, even as staff"
    with scenarios {
  is_staff = each(false, true)
  play(() => {
    Cast { office, ann, ann_id, station, .. } = cast_with_a_regular()
    add_usual(ann, ann_id, station, [:monday])
    expect give_time_away(office, ann_id, 2, 31).excused == 2
    expect marks(ann, ann_id) == ["8 excused", "15 excused"]

    if is_staff { promote("ann", :staff) }
    add_usual(ann, ann_id, station, [:thursday])
    _ = reserve(ann, station, morning(5), ann_id)
    add_usual(office, ann_id, station, [:saturday])
    expect marks(ann, ann_id) == [
      "4 unrecorded", "5 unrecorded", "6 excused", "8 excused", "11 unrecorded", "13 excused",
      "15 excused",
    ]

    pass_days(7)
    expect marks(ann, ann_id, first: 16) == ["18 unrecorded", "20 excused", "22 excused"]
  })
}

test "a usual shift that one time away leaves out is covered by the next" with scenarios {
  play(() => {
    Cast { office, ann, ann_id, station, .. } = cast_with_a_regular()
    _ = reserve(ann, station, morning(2), ann_id)
    _ = give_time_away(office, ann_id, 2, 16)
    add_usual(ann, ann_id, station, [:tuesday])
    expect give_time_away(office, ann_id, 23, 23, releases: true)
      == Outcome { excused: 0, notice: [] }
    pass_days(15)
    expect marks(ann, ann_id)
      == ["2 excused", "9 unrecorded", "16 unrecorded", "23 excused, released", "30 unrecorded"]
  })
}

test "the office can add usual shifts for a vendor who went away with none" with scenarios {
  play(() => {
    Cast { office, ann, ann_id, station, .. } = cast_with_a_regular()
    for day in 1..=7 { _ = reserve(ann, station, morning(day), ann_id) }
    text = "Mon 8 Mar to Sun 4 Apr aren't covered. ann has no booking then, so nothing counts for them on those days."
    expect give_time_away(office, ann_id, 1, 35)
      == Outcome { excused: 7, notice: [Paragraph { text }] }

    add_usual(office, ann_id, station, Weekday.all)
    expect marks(ann, ann_id) == List.filled_by(15, i => "{i + 1} excused")
    expect unbooked_days(ann, ann_id) == []
  })
}

test "a shift that's released as it's booked goes to the next vendor who usually has it"
    with scenarios {
  play(() => {
    Cast { office, ann, ann_id, bo, bo_id, station, .. } = cast_with_a_regular()
    _ = reserve(bo, station, morning(4), bo_id)
    office.send(Server.pitches.set_closed(station, true))
    add_usual(bo, bo_id, station, [:friday])
    add_usual(ann, ann_id, station, [:thursday, :friday])
    _ = give_time_away(office, ann_id, 1, 5, releases: true)
    office.send(Server.pitches.set_closed(station, false))
    pass_days(1)
    expect marks(bo, bo_id) == ["4 unrecorded", "5 unrecorded"]

    // She couldn't have booked the 4th by hand, so she doesn't get it even as a released shift.
    expect marks(ann, ann_id) == ["5 excused, released", "11 unrecorded", "12 unrecorded"]
  })
}

test "time away is refused if the vendor has a usual shift that the office wasn't shown"
    with scenarios {
  play(() => {
    Cast { office, ann, ann_id, station, .. } = cast_with_a_regular()
    add_usual(ann, ann_id, station, [:monday])
    listed = Seen.of(week_of(office, ann_id).map(row => row.id))
    add_usual(ann, ann_id, station, [:tuesday])
    expect office.send(Server.time_away.excuse(ann_id, march(2), march(31), false, listed)) fails e
      and e.message.starts_with("Their usual shifts have changed.")
    expect days_away(office, ann_id) == []
  })
}

test "the form lists the usual shifts that it covers, and the vendor then sees their time away"
    with scenarios, test_tabs {
  set_time_limit(2m)
  play(() => {
    Cast { office, ann, ann_id, station, market, .. } = cast_with_a_regular()
    add_usual(ann, ann_id, station, [:monday])
    add_usual(ann, ann_id, market, [:friday], :afternoon)
    tab = office.open_tab("/office/vendors/{ann_id}")
    tab.click("Time away")
    expect tab.texts(css("dialog li"))
      == ["Monday morning, Station", "Friday afternoon, Market (paused, so it isn't being booked)"]
    expect tab.has_text(css("dialog label small"), "a stand-in can still overtake")
    tab.type("Last day", "2027-04-04")
    tab.click("Excuse shifts")
    expect tab.is_visible("2 shifts were excused.") and tab.count(css("dialog[open]")) == 0
    expect tab.is_visible("Time away: Mon 1 Mar to Sun 4 Apr")

    add_usual(ann, ann_id, station, [:thursday])
    add_usual(office, ann_id, station, [:saturday])
    home = ann.open_tab("/")
    expect home.texts(css(".time-away > div > *")) == [
      "Time away: Mon 1 Mar to Sun 4 Apr",
      "The shifts that it covers are excused, and other vendors see them as taken.",
      "Added since, and not covered: Thursday morning.",
    ]
    expect home.count(css(".time-away button")) == 0

    promote("ann", :staff)
    home.visit("/office/vendors/{ann_id}")
    expect home.count(css(".time-away")) == 1 and home.count(css(".time-away button")) == 0
  })
}

test "if a vendor adds a usual shift while the form is open, the office has to press again"
    with scenarios, test_tabs {
  set_time_limit(2m)
  play(() => {
    Cast { office, ann, ann_id, station, .. } = cast_with_a_regular()
    tab = office.open_tab("/office/vendors/{ann_id}")
    tab.click("Time away")
    tab.type("Last day", "2027-03-31")
    add_usual(ann, ann_id, station, [:monday])
    wait(5s)
    tab.click("Excuse shifts")
    expect days_away(office, ann_id) == []
      and tab.texts(css("dialog li")) == ["Monday morning, Station"]
    wait(5s)
    tab.click("Excuse shifts")
    expect marks(ann, ann_id) == ["8 excused", "15 excused"]
  })
}

// ## Five weeks away

// Ann has attended every morning that still counts, has this one, and usually has them all.
fn cast_with_a_daily_regular() -> Cast {
  people = cast_with_a_regular()
  Cast { office, ann, ann_id, station, .. } = people
  for day in -26..=-7 { _ = recorded(office, station, morning(day), ann_id) }
  _ = reserve(ann, station, morning(1), ann_id)
  add_usual(ann, ann_id, station, Weekday.all)
  people
}

test "a regular keeps their pitch through five weeks away, though a stand-in works every shift"
    with scenarios {
  set_time_limit(2m)
  play(() => {
    Cast { office, ann_id, bo_id, station, .. } = cast_with_a_daily_regular()
    expect give_time_away(office, ann_id, 1, 35, releases: true)
      == Outcome { excused: 15, notice: [] }
    for day in 1..=35 {
      // A session doesn't last five weeks.
      (clerk, bo) = (signed_in("admin"), signed_in("bo"))
      mark(clerk, reserve(bo, station, morning(day), bo_id), :attended)
      expect clerk.send(Server.standings.of_pitch(station))[0].name == "ann"
      expect marks(clerk, ann_id, first: 36).first()
        == (if day >= 22 { some("36 unrecorded") } else { none })
      if day < 35 { pass_days(1) }
    }

    move_clock(3h)
    expect signed_in("admin")
        .send(Server.standings.of_pitch(station))
        .map(it => (it.name, it.shifts))
      == [("ann", 28), ("bo", 28)]
  })
}

// What Bo is sent each day for five weeks, while Ann is away or else attends.
fn what_bo_sees(is_away: Bool) -> List<Text> {
  var seen = List<Text>()
  play(() => {
    Cast { office, ann_id, bo_id, station, .. } = cast_with_a_daily_regular()
    add_usual(office, bo_id, station, [:friday])
    if is_away { _ = give_time_away(office, ann_id, 1, 35) }
    for day in 1..=35 {
      (clerk, bo) = (signed_in("admin"), signed_in("bo"))
      if not is_away {
        mark(clerk, booking_id_of(clerk, ann_id, morning(day)), :attended)
      }

      seen.push(bo.post_call(Server.home.overview()).body)
      seen.push(bo.post_call(Server.history.mine()).body)
      seen.push(bo.post_call(Server.board.of_day(none)).body)
      seen.push(bo.post_call(Server.board.of_pitch(station)).body)
      pass_days(1)
    }
  })

  seen.map(without_ids)
}

// Each server draws its own ids, which are 32 digits of hex.
fn without_ids(body: Str) -> Text {
  body.split('"').list().filter(part => part.size != 32 or codec.from_hex(part) is none).join("\"")
}

test "a rival is sent the same through five weeks, whether the regular is away or attends"
    with scenarios {
  set_time_limit(3m)
  away = what_bo_sees(true)
  expect away.size == 140 and away[139].contains("taken") and away == what_bo_sees(false)
}

// ## Coming back early

// Ends the vendor's next time away, and returns the days that stay with a stand-in.
fn come_back(office: TestClient, vendor_id: Str, day: Int) -> List<Int> {
  id = office.send(Server.history.of_vendor(vendor_id)).times_away[0].id
  office.send(Server.time_away.end(id, march(day))).map(shift => day_of(shift.date))
}

test "ending time away early gives back the shifts that it excused, unless a stand-in has them"
    with scenarios {
  play(() => {
    Cast { office, ann, ann_id, bo, bo_id, station, .. } = cast_with_a_regular()
    add_usual(ann, ann_id, station, [:monday, :wednesday])
    mark(office, booking_id_of(office, ann_id, morning(15)), :excused)
    expect give_time_away(office, ann_id, 2, 31, releases: true).excused == 3
    expect give_time_away(office, ann_id, 31, 33) fails e and e.message.starts_with("That overlaps")
    _ = reserve(bo, station, morning(8), bo_id)

    expect come_back(office, ann_id, 8) == [8]
    expect marks(ann, ann_id)
      == ["3 excused, released", "8 excused, released", "10 unrecorded", "15 excused"]
    expect days_away(ann, ann_id) == [(2, 7)]
    pass_days(2)
    expect marks(ann, ann_id, first: 16) == ["17 unrecorded"]
    expect reserve(bo, station, morning(10), bo_id) fails e
      and e.message == "Someone else has booked that shift."
  })
}

test "ending time away leaves a shift that has started or been marked since, and a release is no mark"
    with scenarios {
  play(() => {
    Cast { office, ann, ann_id, station, .. } = cast_with_a_regular()
    ids = [1, 2, 3, 4].map(day => reserve(ann, station, morning(day), ann_id))
    _ = give_time_away(office, ann_id, 1, 4)
    mark(office, ids[1], :unrecorded, from: :excused)
    mark(office, ids[1], :excused)
    office.send(Server.attendance.release(Seen.of(Mark {
      booking_id: ids[2],
      attendance: :excused,
    })))

    expect come_back(office, ann_id, 1) == []
    expect marks(ann, ann_id) == ["1 excused", "2 excused", "3 unrecorded", "4 unrecorded"]
    expect days_away(ann, ann_id) == [] and give_time_away(office, ann_id, 1, 4).excused == 2
  })
}

test "a vendor can be back from today to the last day, and if no days remain the time away goes"
    with scenarios {
  day = each(0..=6)
  play(() => {
    Cast { office, ann, ann_id, station, .. } = cast_with_a_regular()
    add_usual(ann, ann_id, station, [:monday])
    _ = give_time_away(office, ann_id, 3, 5)
    if day is 0 | 6 {
      expect come_back(office, ann_id, day) fails e
        and e.message.starts_with("Choose a day from today")
      return
    }

    _ = come_back(office, ann_id, day)
    expect days_away(ann, ann_id).first() == (if day > 3 { some((3, day - 1)) } else { none })
  })
}

test "if a stand-in books just as time away is ended, one of the two has the pitch" with scenarios {
  play(() => {
    Cast { office, ann, ann_id, bo, bo_id, station, .. } = cast_with_a_regular()
    _ = reserve(ann, station, morning(3), ann_id)
    _ = give_time_away(office, ann_id, 2, 3, releases: true)
    id = office.send(Server.history.of_vendor(ann_id)).times_away[0].id
    simulate(only: [], () => {
      replies = tasks.map_index(2, i => match i {
        0 => bo.post_call(Server.bookings.book(station, morning(3), bo_id))
        else => office.post_call(Server.time_away.end(id, march(3)))
      })

      bo_has_it = replies[0].status() == 200
      expect replies[1].status() == 200 and replies[1].contains("2027-03-03") == bo_has_it
      expect marks(ann, ann_id) == [if bo_has_it { "3 excused, released" } else { "3 unrecorded" }]
    })
  })
}

test "the office is told which shifts stay with a stand-in, until it dismisses that"
    with scenarios, test_tabs {
  set_time_limit(2m)
  has_stand_in = each(true, false)
  play(() => {
    Cast { office, ann, ann_id, bo, bo_id, station, .. } = cast_with_a_regular()
    add_usual(ann, ann_id, station, [:monday, :wednesday])
    _ = give_time_away(office, ann_id, 2, 31, releases: true)
    if has_stand_in {
      for day in [3, 8] { _ = reserve(bo, station, morning(day), bo_id) }
    }

    tab = office.open_tab("/office/vendors/{ann_id}")
    expect tab.has_text(css(".time-away"), "other vendors can book them")
    tab.click("End early: Tue 2 Mar to Wed 31 Mar")
    tab.type("Back on", "2027-04-01")
    tab.click("End time away")
    expect tab.is_visible("Choose a day from today to the last day of the time away.")
    tab.type("Back on", "2027-03-02")
    tab.click("End time away")
    wait(1m)
    expect tab.is_visible(
      "These stay excused and released: Wed 3 Mar, morning; Mon 8 Mar, morning."
    ) == has_stand_in
    if has_stand_in { tab.click("Got it") }
    expect tab.count(css("dialog[open]")) == 0 and tab.count(css(".time-away")) == 0
  })
}

test "a vendor who is back early can book elsewhere, though a stand-in has their pitch"
    with scenarios, test_tabs {
  play(() => {
    Cast { office, ann, ann_id, bo, bo_id, station, market } = cast()
    _ = reserve(ann, station, morning(4), ann_id)
    _ = office.send(Server.time_away.excuse(ann_id, march(1), march(7), true))
    _ = reserve(bo, station, morning(4), bo_id)

    tab = office.open_tab("/office/vendors/{ann_id}")
    tab.click("Cancel ann, Thu 4 Mar, morning")
    tab.click("Cancel the shift")
    _ = reserve(ann, market, morning(4), ann_id)
    expect bo.send(Server.history.mine()).shifts.map(row => row.pitch_name) == ["Station"]
  })
}
