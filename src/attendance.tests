import tasks
import test_tabs { css }
import server/scenarios
import ../share/shifts { afternoon, morning }
import ./bookings
import ./history
import ./main { play }
import ./people { invited }
import ./scene_helpers { Cast, cast, mark, recorded, reserve }
import ./standings

test "a shift that hasn't started can be excused, but not attended or missed" with scenarios {
  play(() => {
    Cast { office, ann, ann_id, station, .. } = cast()
    id = reserve(ann, station, afternoon(1), ann_id)
    for attendance in [Attendance.attended, Attendance.missed] {
      expect mark(office, id, attendance) fails e and e.message.contains("hasn't started")
    }

    mark(office, id, :excused)
  })
}

test "a vendor can't record their own attendance, or cancel a shift that's recorded"
    with scenarios {
  play(() => {
    Cast { office, ann, ann_id, station, .. } = cast()
    id = reserve(ann, station, morning(1), ann_id)
    expect mark(ann, id, :attended) fails e and e.kind is :forbidden
    mark(office, id, :missed)
    for client in [copy ann, copy office] {
      expect client.send(Server.bookings.cancel(id)) fails e and e.message.contains("recorded")
    }

    mark(office, id, :unrecorded, from: :missed)
    office.send(Server.bookings.cancel(id))
  })
}

test "a mark from a screen that's behind doesn't undo a colleague's" with scenarios {
  play(() => {
    Cast { office, ann_id, station, .. } = cast()
    id = recorded(office, station, morning(1), ann_id, :excused)
    expect mark(office, id, :missed, from: :unrecorded) fails e and e.code == "changed_elsewhere"
  })
}

test "the regular can book two weeks ahead, on that pitch alone" with scenarios {
  play(() => {
    Cast { office, ann, ann_id, bo, bo_id, station, market } = cast()
    _ = recorded(office, station, morning(0), ann_id, each(Attendance.attended, Attendance.excused))
    _ = (reserve(ann, station, morning(9), ann_id), reserve(office, station, morning(15), ann_id))
    expect reserve(ann, station, morning(16), ann_id) fails e and e.message.contains("Tue 2 Mar")
    expect reserve(ann, market, morning(10), ann_id) fails e and e.message.contains("Wed 3 Mar")
    for client in [copy bo, office] {
      expect reserve(client, station, morning(10), bo_id) fails e
        and e.message == "That shift opens to bo on Wed 3 Mar. Only the regular can book it sooner."
    }
  })
}

test "when the regular changes, the old one keeps what they've booked" with scenarios {
  play(() => {
    Cast { office, ann, ann_id, bo, bo_id, station, .. } = cast()
    _ = recorded(office, station, morning(-2), ann_id)
    early = reserve(ann, station, morning(12), ann_id)
    for day in [-1, 0] { _ = recorded(office, station, morning(day), bo_id) }

    _ = reserve(bo, station, morning(13), bo_id)
    expect reserve(ann, station, morning(14), ann_id) fails e and e.message.contains("regular")
    expect reserve(bo, station, morning(12), bo_id) fails e
      and e.message == "Someone else has booked that shift."
    ann.send(Server.bookings.cancel(early))
  })
}

test "the office releases an excused vendor's pitch to a stand-in, and both shifts count"
    with scenarios, test_tabs {
  play(() => {
    Cast { office, ann_id, bo, bo_id, station, .. } = cast()
    _ = recorded(office, station, morning(1), ann_id, :excused)
    expect reserve(bo, station, morning(1), bo_id) fails e and e.message.contains("Someone else")

    tab = office.open_tab("/office/day")
    tab.click("Release Station, Mon 1 Mar, morning")
    tab.click("Release it")
    mark(office, reserve(bo, station, morning(1), bo_id), :attended)
    standings = office.send(Server.standings.of_pitch(station))
    expect standings.map(it => (it.name, it.shifts)) == [("ann", 1), ("bo", 1)]

    tab.reload()
    expect tab.texts(css(".line a")) == ["ann", "bo"]
    tab.click("Attended: ann, Mon 1 Mar, morning")
    expect tab.has_text(css("body"), "Someone else now has the pitch for that shift")
  })
}

test "only an absence frees a pitch, and undoing it takes the pitch back" with scenarios {
  play(() => {
    Cast { office, ann, ann_id, bo, bo_id, station, .. } = cast()
    booked = Mark { booking_id: reserve(ann, station, morning(3), ann_id), attendance: :unrecorded }
    expect office.send(Server.attendance.release(Seen.of(booked))) fails e
      and e.message.contains("Only a missed or excused shift")

    mark(office, booked.booking_id, :excused)
    excused = Mark { ..booked, attendance: :excused }
    office.send(Server.attendance.release(Seen.of(excused)))
    office.send(
      Server.attendance.record(Seen.of(Mark { ..excused, is_released: true }), :unrecorded)
    )
    expect reserve(bo, station, morning(3), bo_id) fails e and e.message.contains("Someone else")
  })
}

test "a released shift is only canceled by the office, and only as they last saw it"
    with scenarios {
  play(() => {
    Cast { office, ann, ann_id, station, .. } = cast()
    booking_id = recorded(office, station, morning(1), ann_id, :missed)
    missed = Mark { booking_id, attendance: :missed }
    expect office.send(Server.attendance.cancel_released(Seen.of(missed))) fails e
      and e.message == "That pitch hasn't been released."

    office.send(Server.attendance.release(Seen.of(missed)))
    released = Seen.of(Mark { ..missed, is_released: true })
    expect ann.send(Server.attendance.cancel_released(released)) fails e and e.kind is :forbidden
    office.send(Server.attendance.record(released, :excused))
    expect office.send(Server.attendance.cancel_released(released)) fails e
      and e.code == "changed_elsewhere"
  })
}

test "staff who aren't admins book and record too" with scenarios {
  play(() => {
    (Cast { ann_id, station, .. }, (clerk, _)) = (cast(), invited("clerk", :staff))
    _ = recorded(clerk, station, morning(0), ann_id)
    expect clerk.send(Server.standings.of_pitch(station)).map(it => it.name) == ["ann"]
  })
}

test "if a vendor cancels just as the office excuses them, only one of those happens"
    with scenarios {
  play(() => {
    Cast { office, ann, ann_id, station, .. } = cast()
    booked = Mark { booking_id: reserve(ann, station, morning(2), ann_id), attendance: :unrecorded }
    replies = simulate(only: [], () => {
      tasks.map_index(2, i => {
        if i == 0 {
          return ann.post_call(Server.bookings.cancel(booked.booking_id))
        }

        office.post_call(Server.attendance.record(Seen.of(booked), :excused))
      })
    })

    (is_canceled, is_excused) = (replies[0].status() == 200, replies[1].status() == 200)
    left = ann.send(Server.history.mine()).shifts.map(row => row.mark.attendance)
    expect is_canceled != is_excused
    expect if is_canceled { left.is_empty() } else { left == [:excused] }
  })
}

test "whatever has happened to a booking, the office can undo it and leave the stand-in's alone"
    with scenarios, test_tabs {
  set_time_limit(5m)
  (shift, attendance) = each(
    (morning(0), Attendance.attended),
    (morning(0), Attendance.missed),
    (morning(0), Attendance.excused),
    (morning(3), Attendance.unrecorded),
    (morning(3), Attendance.excused),
  )
  is_released = attendance is :missed | :excused and each(false, true)
  has_stand_in = is_released and each(false, true)
  play(() => {
    Cast { office, ann, ann_id, bo, bo_id, station, market } = cast()
    booking_id = recorded(office, station, shift, ann_id, attendance)
    if is_released {
      office.send(Server.attendance.release(Seen.of(Mark { booking_id, attendance })))
    }

    if has_stand_in { _ = reserve(office, station, shift, bo_id) }
    stand_ins = bo.send(Server.history.mine()).shifts

    // A mark is cleared by pressing it again.
    (tab, cancel) = (office.open_tab("/office/vendors/{ann_id}"), "Cancel ann, {shift.text()}")
    if not tab.is_visible(cancel) { tab.click(css(".marks [aria-pressed=true]")) }
    tab.click(cancel)
    tab.click("Cancel the shift")

    expect ann.send(Server.history.mine()).shifts.is_empty()
    expect bo.send(Server.history.mine()).shifts == stand_ins
    _ = reserve(office, market, shift, ann_id)
  })
}
