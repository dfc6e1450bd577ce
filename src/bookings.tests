import tasks
import server/scenarios { anonymous, kill, start }
import ../share/shifts { afternoon, morning }
import ./account { joined, signed_in }
import ./main { play }
import ./pitches
import ./scene_helpers { Cast, add_pitch, add_vendor, cast, let_in, reserve }
import ./vendors

test "a pitch has one vendor for each shift, and a vendor has one pitch" with scenarios {
  play(() => {
    Cast { office, ann, ann_id, bo, bo_id, station, market } = cast()
    _ = reserve(ann, station, morning(2), ann_id)
    for client in [copy bo, copy office] {
      expect reserve(client, station, morning(2), bo_id) fails e
        and e.message == "Someone else has booked that shift."
    }

    expect reserve(ann, market, morning(2), ann_id) fails e
      and e.message == "ann already has a booking for that morning."
    _ = (reserve(bo, station, afternoon(2), bo_id), reserve(ann, market, afternoon(2), ann_id))
  })
}

test "a vendor can book from the shift that's under way to seven days ahead" with scenarios {
  play(() => {
    Cast { office, ann, ann_id, station, .. } = cast()
    _ = (reserve(ann, station, morning(1), ann_id), reserve(ann, station, afternoon(8), ann_id))
    expect reserve(ann, station, afternoon(0), ann_id) fails e
      and e.message == "That shift is over."
    for client in [copy ann, office] {
      expect reserve(client, station, morning(9), ann_id) fails e
        and e.message.starts_with("That shift opens to ann on Tue 2 Mar.")
    }
  })
}

test "the office can fill in a past shift, but not one that's too old to count" with scenarios {
  play(() => {
    Cast { office, station, .. } = cast()
    cy_id = add_vendor(office, "Cy")
    _ = reserve(office, station, morning(-26), cy_id)
    expect reserve(office, station, afternoon(-27), cy_id) fails e
      and e.message == "That shift is too long ago to count."
  })
}

test "nobody but the office books or cancels for someone else" with scenarios {
  play(() => {
    Cast { office, ann, ann_id, bo, station, .. } = cast()
    id = reserve(ann, station, morning(2), ann_id)
    for stranger in [copy bo, joined("mal")] {
      expect reserve(stranger, station, morning(3), ann_id) fails e and e.kind is :not_found
      expect stranger.send(Server.bookings.cancel(id)) fails e and e.kind is :not_found
    }

    expect anonymous().send(Server.bookings.cancel(id)) fails e and e.kind is :signed_out
    office.send(Server.bookings.cancel(id))
  })
}

test "a vendor can cancel until the shift starts, which frees the pitch" with scenarios {
  play(() => {
    Cast { office, ann, ann_id, bo, bo_id, station, .. } = cast()
    ann.send(Server.bookings.cancel(reserve(ann, station, afternoon(1), ann_id)))
    _ = reserve(bo, station, afternoon(1), bo_id)

    under_way = Server.bookings.cancel(reserve(ann, station, morning(1), ann_id))
    expect ann.send(under_way) fails e and e.message.contains("only the office can cancel it")
    office.send(under_way)
  })
}

test "a closed pitch and a vendor who has left keep their bookings, but get no more"
    with scenarios {
  play(() => {
    Cast { office, ann, ann_id, bo, bo_id, station, market } = cast()
    id = reserve(ann, station, morning(2), ann_id)
    office.send(Server.pitches.set_closed(station, true))
    office.send(Server.vendors.set_left(ann_id, true))
    expect reserve(bo, station, morning(3), bo_id) fails e and e.message.contains("is closed")
    expect reserve(ann, market, morning(3), ann_id) fails e and e.message.contains("having left")
    ann.send(Server.bookings.cancel(id))
  })
}

test "of five vendors who race for a shift, exactly one gets it" with scenarios {
  play(() => {
    office = signed_in("admin")
    station = add_pitch(office, "Station")
    racers = ["ann", "bo", "cy", "di", "ed"].map(name => let_in(office, name))
    simulate(only: [], () => {
      replies = tasks.map_index(racers.size, i => {
        racers[i].0.post_call(Server.bookings.book(station, morning(2), racers[i].1))
      })

      expect replies.count(reply => reply.status() == 200) == 1
      expect replies.count(reply => reply.contains("Someone else has booked that shift.")) == 4
    })
  })
}

test "a booking is saved once and kept, even if the server crashes or its disk fails"
    with scenarios {
  play(() => {
    Cast { ann, ann_id, bo, bo_id, station, .. } = cast()
    (same_call, booking) = (
      ann.with_header("idempotency-key", "first"),
      Server.bookings.book(station, morning(2), ann_id),
    )
    _ = simulate(() => same_call.post_call(booking))
    _ = same_call.send(booking)
    kill()
    start([])
    expect reserve(bo, station, morning(2), bo_id) fails e
      and e.message == "Someone else has booked that shift."
  })
}
