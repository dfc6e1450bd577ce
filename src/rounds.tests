// When usual shifts are booked. wrong_clock.tests has what happens after the clock has been wrong.
import calls { Edit }
import server/scenarios { kill, move_clock, start, wait }
import ../share/shifts { afternoon, march, morning }
import ./history
import ./house_rules
import ./main { play }
import ./pitches
import ./scene_helpers {
  Cast, add_usual, add_vendor, booked_days, cancel, cast_with_a_regular, pass_days, recorded,
  unbooked_days, week_of,
}
import ./state { Periods }
import ./usual_week

test "dates are booked within a minute after midnight in the book's time zone" with scenarios {
  (zone, hours_left) = each(("UTC", 15), ("Asia/Tokyo", 6), ("America/New_York", 20))
  play(() => {
    Cast { office, ann, ann_id, station, .. } = cast_with_a_regular()
    add_usual(ann, ann_id, station, [:tuesday])
    office.send(Server.house_rules.set_zone(zone))
    wait(1h * hours_left - 2m)
    while ann.send(Server.history.mine()).today == march(1) {
      expect booked_days(ann, ann_id) == [2, 9]
      wait(20s)
    }

    wait(30s)
    expect booked_days(ann, ann_id) == [2, 9, 16]
  })
}

test "a change of time zone that opens a new day counts as a midnight" with scenarios {
  play(() => {
    Cast { office, ann, ann_id, station, .. } = cast_with_a_regular()
    add_usual(ann, ann_id, station, [:tuesday])
    move_clock(8h)
    office.send(Server.house_rules.set_zone("Asia/Tokyo"))
    wait(59s)
    expect booked_days(ann, ann_id) == [2, 9, 16]
  })
}

test "dates that a longer reach opens are booked at the next midnight" with scenarios {
  play(() => {
    Cast { office, ann, ann_id, station, .. } = cast_with_a_regular()
    add_usual(ann, ann_id, station, [:wednesday])
    expect booked_days(ann, ann_id) == [3, 10]
    longer = Edit.of(Periods {}, Periods { regular_days: 28 })
    _ = office.send(Server.house_rules.set_periods(longer))
    wait(2m)
    expect booked_days(ann, ann_id) == [3, 10]
    pass_days(1)
    expect booked_days(ann, ann_id) == [3, 10, 17, 24]
  })
}

test "a paused usual shift resumes at the next midnight, and not at a restart" with scenarios {
  is_closed = each(false, true)
  play(() => {
    Cast { office, bo, bo_id, station, .. } = cast_with_a_regular()
    di_id = add_vendor(office, "Di")
    add_usual(office, di_id, station, [:friday], :afternoon)
    expect week_of(office, di_id)[0].pause == :nothing_counts
    _ = recorded(office, station, afternoon(-2), di_id)
    if is_closed {
      office.send(Server.pitches.set_closed(station, true))
      pass_days(2)
      office.send(Server.pitches.set_closed(station, false))
    }

    add_usual(bo, bo_id, station, [:sunday])
    start([])
    wait(2m)
    waiting = week_of(office, di_id)[0]
    expect waiting.pause is none and waiting.is_waiting and booked_days(office, di_id) == []
    pass_days(1)
    expect booked_days(office, di_id) == [5] and not week_of(office, di_id)[0].is_waiting
  })
}

test "a pitch's rounds start again when its only usual shift is removed and later added again"
    with scenarios {
  play(() => {
    Cast { ann, ann_id, station, .. } = cast_with_a_regular()
    add_usual(ann, ann_id, station, [:wednesday])
    cancel(ann, ann_id, morning(10))
    ann.send(Server.usual_week.remove(week_of(ann, ann_id)[0].id))
    pass_days(1)
    expect booked_days(ann, ann_id) == [3]
    add_usual(ann, ann_id, station, [:wednesday])
    expect booked_days(ann, ann_id) == [3, 10]
    pass_days(1)
    expect booked_days(ann, ann_id) == [3, 10, 17]
  })
}

test "a server that was off catches up when it starts" with scenarios {
  play(() => {
    Cast { ann, ann_id, station, .. } = cast_with_a_regular()
    add_usual(ann, ann_id, station, [:tuesday])
    expect booked_days(ann, ann_id) == [2, 9]
    kill()
    move_clock(24h * 9)
    start([])
    wait(59s)
    expect booked_days(ann, ann_id) == [2, 9, 16, 23]
  })
}

test "a night's dates are booked once, even if the server crashes or its disk fails"
    with scenarios {
  set_time_limit(2m)
  play(() => {
    Cast { ann, ann_id, bo, bo_id, station, .. } = cast_with_a_regular()
    add_usual(ann, ann_id, station, [:tuesday])
    add_usual(bo, bo_id, station, [:tuesday], :afternoon)
    simulate(() => pass_days(1))
    wait(2m)
    expect booked_days(ann, ann_id) == [2, 9, 16] and unbooked_days(ann, ann_id) == []
    expect booked_days(bo, bo_id) == [2, 9] and unbooked_days(bo, bo_id) == []
  })
}
