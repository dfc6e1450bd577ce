// What a vendor who also works in the office can do to their own record.
import calls { Seen }
import server/scenarios { Reply }
import ../share/shifts { morning }
import ./attendance { Mark, mark, recorded }
import ./bookings { Cast, cast, reserve }
import ./main { play }
import ./newcomers
import ./people { promote }
import ./standings

fn needs_a_colleague(reply: Reply) -> Bool {
  reply.status() == 403 and reply.contains("a colleague has to")
}

test "a vendor who is made staff can't make themselves the regular" with scenarios {
  play(() => {
    Cast { office, ann_id, bo, bo_id, station, .. } = cast()
    anns = recorded(office, station, morning(-3), ann_id)
    promote("bo", :staff)
    for day in [-2, -1] {
      expect needs_a_colleague(bo.post_call(Server.bookings.book(station, morning(day), bo_id)))
    }

    expect needs_a_colleague(bo.post_call(Server.newcomers.unlink(bo_id)))

    booking_id = reserve(office, station, morning(-2), bo_id)
    seen = Seen.of(Mark { booking_id, attendance: :unrecorded })
    expect needs_a_colleague(bo.post_call(Server.attendance.record(seen, :attended)))
    mark(office, booking_id, :attended)
    expect bo.send(Server.standings.of_pitch(station)).map(it => it.name) == ["ann", "bo"]

    mark(bo, anns, :excused, from: :attended)
    bo.send(Server.bookings.cancel(reserve(bo, station, morning(2), bo_id)))
  })
}
