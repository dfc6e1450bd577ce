// What a vendor who also works in the office can do to their own record.
import calls { Edit, Seen }
import test_tabs { css }
import server/scenarios { Reply, TestClient }
import ../share/shifts { afternoon, march, morning }
import ./attendance { Mark }
import ./bookings
import ./excuses
import ./history
import ./main { play }
import ./newcomers
import ./people { invited, promote }
import ./roles { Role }
import ./scene_helpers { Cast, cast, mark, recorded, reserve }
import ./standings
import ./time_away
import ./vendors { VendorDetails }

fn needs_a_colleague(reply: Reply) -> Bool {
  reply.status() == 403 and reply.contains("a colleague has to")
}

test "a vendor who is made staff can't make themselves the regular" with scenarios {
  play(() => {
    Cast { office, ann_id, bo, bo_id, station, .. } = cast()
    anns = recorded(office, station, morning(-3), ann_id)
    promote("bo", :staff)
    for day in [-2, -1] {
      expect needs_a_colleague(bo.post_call(Server.bookings.book(station, morning(day), bo_id)))
    }

    expect needs_a_colleague(bo.post_call(Server.newcomers.unlink(bo_id)))

    booking_id = reserve(office, station, morning(-2), bo_id)
    seen = Seen.of(Mark { booking_id, attendance: :unrecorded })
    expect needs_a_colleague(bo.post_call(Server.attendance.record(seen, :attended)))
    mark(office, booking_id, :attended)
    expect bo.send(Server.standings.of_pitch(station)).map(it => it.name) == ["ann", "bo"]

    mark(bo, anns, :excused, from: :attended)
    bo.send(Server.bookings.cancel(reserve(bo, station, morning(2), bo_id)))
  })
}

type Action =
  | record
  | mark_rest
  | clear
  | release
  | cancel_released
  | time_away
  | end_time_away
  | excuse_request
  | decline_request
  | book_past
  | cancel_started
  | rename
  | set_left
  | unlink

// Bo has a booking under way with a request to be excused, a missed shift, one that's still to
// record, and one that time away has released.
data Bookings { asking: Mark, missed: Mark, unrecorded: Mark, released: Mark, away_id: Text }

fn give_bo_bookings(people: Cast) -> Bookings {
  Cast { office, bo, bo_id, station, .. } = people
  bo.send(Server.excuses.ask(reserve(bo, station, morning(1), bo_id), "Flu"))
  _ = recorded(office, station, morning(0), bo_id, :missed)
  _ = reserve(office, station, morning(-2), bo_id)
  _ = reserve(bo, station, morning(2), bo_id)
  _ = office.send(Server.time_away.excuse(bo_id, march(2), march(2), true))
  [released, asking, missed, unrecorded] =
    bo.send(Server.history.mine()).shifts.map(row => row.mark) else panic("he has four")
  Bookings {
    asking,
    missed,
    unrecorded,
    released,
    away_id: bo.send(Server.history.mine()).times_away[0].id,
  }
}

fn act_on_bo(clerk: TestClient, action: Action, people: Cast, bos: Bookings) -> Reply {
  (id, asking, missed) = (people.bo_id, Seen.of(bos.asking), Seen.of(bos.missed))
  renaming = Edit.of(VendorDetails { name: "bo" }, VendorDetails { name: "Bo Lee" })
  match action {
    :record => clerk.post_call(Server.attendance.record(missed, :attended))
    :mark_rest => clerk.post_call(Server.attendance.mark_rest(Seen.of([bos.unrecorded])))
    :clear => clerk.post_call(Server.attendance.record(missed, :unrecorded))
    :release => clerk.post_call(Server.attendance.release(missed))
    :cancel_released => clerk.post_call(Server.attendance.cancel_released(Seen.of(bos.released)))
    :time_away => clerk.post_call(Server.time_away.excuse(id, march(1), march(1), false))
    :end_time_away => clerk.post_call(Server.time_away.end(bos.away_id, march(2)))
    :excuse_request => clerk.post_call(Server.attendance.record(asking, :excused))
    :decline_request => clerk.post_call(Server.excuses.decline(asking))
    :book_past => clerk.post_call(Server.bookings.book(people.station, morning(-1), id))
    :cancel_started => clerk.post_call(Server.bookings.cancel(bos.asking.booking_id))
    :rename => clerk.post_call(Server.vendors.update(id, renaming))
    :set_left => clerk.post_call(Server.vendors.set_left(id, true))
    :unlink => clerk.post_call(Server.newcomers.unlink(id))
  }
}

test "whatever the office does to a vendor, one who works there needs a colleague for"
    with scenarios {
  set_time_limit(5m)
  (role, action) = (each(Role.staff, Role.admin), each(Action.all))
  play(() => {
    people = cast()
    bos = give_bo_bookings(people)
    for name in ["ann", "bo"] { promote(name, role) }
    before = people.bo.send(Server.history.mine())
    expect needs_a_colleague(act_on_bo(people.bo, action, people, bos))
    expect people.bo.send(Server.history.mine()) == before
    expect act_on_bo(people.ann, action, people, bos).status() == 200
  })
}

test "the office's screens give someone a vendor's buttons for their own shifts"
    with scenarios, test_tabs {
  play(() => {
    Cast { office, ann_id, bo, bo_id, station, market, .. } = cast()
    for shift in [morning(1), afternoon(1)] { _ = reserve(bo, station, shift, bo_id) }
    _ = reserve(office, market, morning(1), ann_id)
    promote("bo", :staff)

    tab = bo.open_tab("/office/vendors/{bo_id}")
    expect tab.texts(css("main header button")) == ["Add usual shifts"]
    expect tab.has_text(css("main .alert"), "a colleague has to")
    expect tab.texts(css("tbody button")) == ["Ask to be excused", "Cancel", "Ask to be excused"]
    tab.click("Ask to be excused from Mon 1 Mar, morning")
    tab.type("What's happened?", "Flu")
    tab.click("Send")

    tab.click("Day sheet")
    expect tab.is_visible("A colleague has to answer this.")
      and tab.count(css(".inbox button")) == 0
    expect tab.count(css("small", text: "A colleague has to mark your shifts.")) == 2
    expect tab.count(css(".marks")) == 1 and tab.is_visible("Attended: ann, Mon 1 Mar, morning")
    expect not tab.is_visible("Cancel bo, Mon 1 Mar, morning")
    tab.click("Cancel bo, Mon 1 Mar, afternoon")
    tab.click("Cancel the shift")
    expect bo.send(Server.history.mine()).shifts.map(row => row.shift) == [morning(1)]
  })
}

test "staff can't link another account to their own record" with scenarios {
  play(() => {
    (Cast { bo, bo_id, .. }, (_, account_id)) = (cast(), invited("cy"))
    promote("bo", :staff)
    expect needs_a_colleague(bo.post_call(Server.newcomers.link(account_id, bo_id)))
  })
}
