import tasks
import server/scenarios { move_clock }
import ../share/shifts { Weekday, afternoon, morning }
import ./main { play }
import ./pitches
import ./scene_helpers {
  Cast, add_usual, booked_days, booking_id_of, cancel, cast, cast_with_a_regular, let_in, mark,
  pass_days, recorded, reserve, unbooked_days, week_of,
}
import ./usual_week
import ./vendors

test "a new usual shift books the dates that haven't started, as far as its vendor can book"
    with scenarios {
  play(() => {
    Cast { office, ann, ann_id, bo_id, station, .. } = cast_with_a_regular()
    add_usual(ann, ann_id, station, [:monday, :wednesday])
    add_usual(office, bo_id, station, [:monday, :tuesday], :afternoon)
    expect booked_days(ann, ann_id) == [3, 8, 10, 15] and unbooked_days(ann, ann_id) == []
    expect booked_days(office, bo_id) == [1, 2, 8] and unbooked_days(office, bo_id) == []
  })
}

test "a date that couldn't be booked is shown until it starts, or is booked by hand"
    with scenarios {
  play(() => {
    Cast { ann, ann_id, bo, bo_id, station, market, .. } = cast_with_a_regular()
    _ = (reserve(bo, station, morning(2), bo_id), reserve(bo, station, morning(3), bo_id))
    _ = (reserve(ann, market, morning(4), ann_id), reserve(ann, station, morning(5), ann_id))
    add_usual(ann, ann_id, station, Weekday.all)
    expect unbooked_days(ann, ann_id) == [2, 3, 4]

    cancel(ann, ann_id, morning(5))
    cancel(bo, bo_id, morning(3))
    _ = reserve(ann, station, morning(3), ann_id)
    move_clock(21h)
    expect unbooked_days(ann, ann_id) == [2, 4]
    move_clock(1h)
    expect unbooked_days(ann, ann_id) == [4]
  })
}

test "a usual shift that's added while it would be paused says why, and tries nothing"
    with scenarios {
  why = each(Pause.all)
  play(() => {
    Cast { office, ann, ann_id, station, market, .. } = cast()
    _ = recorded(office, market, morning(-1), ann_id)
    _ = recorded(office, station, morning(0), ann_id, :missed)
    _ = recorded(office, station, morning(2), ann_id, :excused)
    if why is not :nothing_counts {
      _ = recorded(office, station, morning(-26), ann_id, :excused)
    }

    office.send(Server.pitches.set_closed(station, why is :pitch_closed))
    office.send(Server.vendors.set_left(ann_id, why is :vendor_left))

    add_usual(ann, ann_id, station, [:friday])
    expect week_of(ann, ann_id)[0].pause == why
    expect booked_days(ann, ann_id) == [2] and unbooked_days(ann, ann_id) == []
  })
}

test "each date is booked once as it comes within reach, until the usual shift is removed"
    with scenarios {
  play(() => {
    Cast { ann, ann_id, station, market, .. } = cast_with_a_regular()
    add_usual(ann, ann_id, station, [:monday, :wednesday])
    cancel(ann, ann_id, morning(10))
    pass_days(1)
    expect booked_days(ann, ann_id) == [3, 8, 15]
    pass_days(1)
    expect booked_days(ann, ann_id) == [3, 8, 15, 17] and unbooked_days(ann, ann_id) == []

    ann.send(Server.usual_week.remove(week_of(ann, ann_id)[1].id))
    pass_days(8)
    expect booked_days(ann, ann_id) == [3, 8, 15, 17, 22]
    expect add_usual(ann, ann_id, market, [:monday]) fails e and e.kind is :invalid
  })
}

test "the regular gets a shared usual shift, or else whoever added it first" with scenarios {
  ann_adds_it = each(false, true)
  play(() => {
    Cast { office, ann, ann_id, bo, bo_id, station, .. } = cast_with_a_regular()
    (cy, cy_id) = let_in(office, "cy")
    _ = recorded(office, station, afternoon(-1), cy_id)
    add_usual(bo, bo_id, station, [:tuesday], :afternoon)
    add_usual(cy, cy_id, station, [:tuesday], :afternoon)
    expect booked_days(bo, bo_id) == [2] and unbooked_days(cy, cy_id) == [2]
    if ann_adds_it {
      add_usual(ann, ann_id, station, [:tuesday], :afternoon)
      expect booked_days(ann, ann_id) == [9] and unbooked_days(ann, ann_id) == [2]
      return
    }

    pass_days(1)
    expect booked_days(bo, bo_id) == [2, 9]
    cancel(bo, bo_id, afternoon(9))
    pass_days(1)
    expect booked_days(bo, bo_id) == [2] and unbooked_days(cy, cy_id) == [9]
    _ = reserve(cy, station, afternoon(9), cy_id)
  })
}

test "when a pitch reopens, the regular goes first though they added theirs last" with scenarios {
  play(() => {
    Cast { office, ann, ann_id, bo, bo_id, station, .. } = cast_with_a_regular()
    office.send(Server.pitches.set_closed(station, true))
    add_usual(bo, bo_id, station, [:friday])
    add_usual(ann, ann_id, station, [:friday])
    office.send(Server.pitches.set_closed(station, false))
    pass_days(1)
    expect booked_days(ann, ann_id) == [5, 12] and unbooked_days(bo, bo_id) == [5]
  })
}

test "a usual shift pauses on the night that its vendor's last shift there stops counting"
    with scenarios {
  play(() => {
    Cast { office, ann, ann_id, station, .. } = cast()
    _ = recorded(office, station, morning(-25), ann_id)
    add_usual(ann, ann_id, station, Weekday.all)
    pass_days(3)
    expect booked_days(ann, ann_id).last() == 16
    expect week_of(ann, ann_id).all(row => row.pause == :nothing_counts)
  })
}

test "a regular who loses the pitch keeps their bookings, and then has anyone's reach"
    with scenarios {
  play(() => {
    Cast { office, ann, ann_id, bo_id, station, .. } = cast_with_a_regular()
    add_usual(ann, ann_id, station, [:tuesday])
    for day in -6..=-1 {
      mark(office, booking_id_of(office, ann_id, morning(day)), :missed, from: :attended)
    }

    _ = recorded(office, station, afternoon(-1), bo_id)
    pass_days(7)
    expect booked_days(ann, ann_id) == [2, 9] and unbooked_days(ann, ann_id) == []
    pass_days(1)
    expect booked_days(ann, ann_id) == [2, 9, 16]
  })
}

test "when people add the same usual shift at once, each vendor has it once and one gets the date"
    with scenarios {
  play(() => {
    Cast { office, ann, ann_id, bo, bo_id, station, .. } = cast_with_a_regular()
    racers = [(copy ann, ann_id), (copy office, ann_id), (copy bo, bo_id), (copy office, bo_id)]
    simulate(only: [], () => {
      replies = tasks.map_index(racers.size, i => {
        racers[i].0.post_call(Server.usual_week.add(racers[i].1, station, [:friday], :morning))
      })

      expect replies.count(reply => reply.status() == 200) == 2
      expect replies.count(reply => reply.contains("already has a usual shift")) == 2
    })

    expect (booked_days(ann, ann_id) + booked_days(bo, bo_id)).sorted() == [5, 12]
    expect unbooked_days(ann, ann_id) + unbooked_days(bo, bo_id) == [5]
  })
}
