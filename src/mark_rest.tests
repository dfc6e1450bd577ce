// "Mark the rest attended", as the server sees it.
import calls { Seen }
import tasks
import server/scenarios { kill, start }
import ../share/shifts { afternoon, morning }
import ./attendance { Mark }
import ./booking { Attendance }
import ./bookings
import ./excuses
import ./house_rules
import ./main { play }
import ./people { invited }
import ./scene_helpers { Cast, attendance_on, cast, mark, marks_on, recorded, reserve }

fn unrecorded(booking_ids: [Text]) -> Seen<List<Mark>> {
  Seen.of(booking_ids.map(booking_id => Mark { booking_id, attendance: :unrecorded }))
}

test "the listed shifts are marked attended, and no other" with scenarios {
  play(() => {
    Cast { office, ann_id, bo_id, station, market, .. } = cast()
    _ = reserve(office, market, morning(0), bo_id)
    ids = [
      reserve(office, station, morning(0), ann_id),
      reserve(office, station, afternoon(0), bo_id),
    ]
    office.send(Server.attendance.mark_rest(unrecorded(ids)))
    expect attendance_on(office, 0) == [:unrecorded, :attended, :attended]
  })
}

test "a list is refused whole if it has a shift that's marked, asked about or still to start"
    with scenarios {
  play(() => {
    Cast { office, ann, ann_id, bo_id, station, market, .. } = cast()
    _ = reserve(office, market, morning(0), bo_id)
    _ = recorded(office, station, morning(0), ann_id, :missed)
    ann.send(Server.excuses.ask(reserve(ann, station, morning(1), ann_id), "Flu"))
    _ = reserve(ann, station, afternoon(1), ann_id)

    before = marks_on(office, 0) + marks_on(office, 1)
    for unfit in before[1..] {
      expect office.send(Server.attendance.mark_rest(Seen.of([before[0], unfit]))) fails e
        and e.code == "changed_elsewhere"
    }

    expect before.size == 4 and marks_on(office, 0) + marks_on(office, 1) == before
  })
}

type Change = marked(Attendance) | canceled | asked | asked_and_declined | clock_set_back

test "nothing is saved if a listed shift has changed since" with scenarios {
  change = each(
    Change.marked(:attended),
    Change.marked(:missed),
    Change.marked(:excused),
    Change.canceled,
    Change.asked,
    Change.asked_and_declined,
    Change.clock_set_back,
  )
  play(() => {
    Cast { office, ann, ann_id, bo_id, station, .. } = cast()
    (bos, anns) =
      (reserve(office, station, morning(0), bo_id), reserve(ann, station, morning(1), ann_id))
    match change {
      :marked(attendance) => mark(office, anns, attendance)
      :canceled => office.send(Server.bookings.cancel(anns))
      :asked => ann.send(Server.excuses.ask(anns, "Flu"))
      :asked_and_declined => {
        ann.send(Server.excuses.ask(anns, "Flu"))
        office.send(Server.excuses.decline(Seen.of(marks_on(office, 1)[0])))
      }
      :clock_set_back => office.send(Server.house_rules.set_zone("America/New_York"))
    }

    before = marks_on(office, 1)
    expect office.send(Server.attendance.mark_rest(unrecorded([bos, anns]))) fails e
      and e.code == "changed_elsewhere"
    expect attendance_on(office, 0) == [:unrecorded] and marks_on(office, 1) == before
  })
}

test "a mark that's made and cleared again doesn't stop the list" with scenarios {
  play(() => {
    Cast { office, ann_id, station, .. } = cast()
    id = reserve(office, station, morning(0), ann_id)
    listed = Seen.of(marks_on(office, 0))
    mark(office, id, :missed)
    mark(office, id, :unrecorded, from: :missed)
    office.send(Server.attendance.mark_rest(listed))
    expect attendance_on(office, 0) == [:attended]
  })
}

test "of two lists and a mark that race for a shift, exactly one is saved" with scenarios {
  play(() => {
    Cast { office, ann_id, bo_id, station, market, .. } = cast()
    (clerk, _) = invited("clerk", :staff)
    first = reserve(office, market, morning(0), bo_id)
    contested = reserve(office, station, morning(0), ann_id)
    last = reserve(office, station, afternoon(0), bo_id)
    replies = simulate(only: [], () => {
      tasks.map_index(3, i => match i {
        0 => office.post_call(Server.attendance.mark_rest(unrecorded([first, contested])))
        1 => clerk.post_call(Server.attendance.mark_rest(unrecorded([contested, last])))
        else => {
          seen = Seen.of(Mark { booking_id: contested, attendance: :unrecorded })
          clerk.post_call(Server.attendance.record(seen, :missed))
        }
      })
    })

    expect replies.count(reply => reply.status() == 200) == 1
    expect attendance_on(office, 0) == match replies.find_where(reply => reply.status() == 200) {
      some(0) => [:attended, :attended, :unrecorded]
      some(1) => [:unrecorded, :attended, :attended]
      else => [:unrecorded, :missed, :unrecorded]
    }
  })
}

test "a crash or a failing disk leaves a list all marked, or not at all" with scenarios {
  play(() => {
    Cast { office, ann_id, station, .. } = cast()
    ids = [morning(0), afternoon(0)].map(shift => reserve(office, station, shift, ann_id))
    reply = simulate(() => office.post_call(Server.attendance.mark_rest(unrecorded(ids))))
    kill()
    start([])
    saved = attendance_on(office, 0)
    expect saved == [:attended, :attended]
      or (saved == [:unrecorded, :unrecorded] and reply.end is not :status(200))
  })
}
