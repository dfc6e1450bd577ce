import test_tabs { css }
import server/scenarios { becomes_true, move_clock }
import ../share/shifts { morning }
import ./bookings
import ./main { play }
import ./scene_helpers { Cast, cast, recorded, reserve }

test "a vendor asks to be excused from a shift that they missed, and keeps their pitch"
    with scenarios, test_tabs {
  play(() => {
    Cast { office, ann, ann_id, station, .. } = cast()
    _ = recorded(office, station, morning(0), ann_id, :missed)
    tab = ann.open_tab("/record")
    tab.click("Ask to be excused from Sun 28 Feb, morning")
    tab.type("What's happened?", "I was at the hospital")
    tab.click("Send")
    expect tab.texts(css("tbody .badge")) == ["Missed", "Asked to be excused"]

    desk = office.open_tab("/office/day")
    expect desk.texts(css(".inbox q")) == ["I was at the hospital"]
    desk.click("Excuse ann, Sun 28 Feb, morning")
    expect desk.count(css(".inbox")) == 0
    expect becomes_true(15s, () => tab.texts(css("tbody .badge")) == ["Excused"])
    tab.click("Home")
    expect tab.texts(css(".verdict b")) == ["The regular"]
  })
}

test "a vendor whose request is declined is told, and still has the shift"
    with scenarios, test_tabs {
  play(() => {
    Cast { office, ann, ann_id, station, .. } = cast()
    ann.send(Server.excuses.ask(reserve(ann, station, morning(3), ann_id), "A match is on"))
    office.open_tab("/office/day").click("Decline ann, Wed 3 Mar, morning")
    tab = ann.open_tab("/")
    expect tab.texts(css(".upcoming .badge")) == ["Booked", "Not excused"]
    expect tab.is_visible("Cancel Station, Wed 3 Mar, morning")
  })
}

test "a request is only the vendor's own, made once, for a shift that could still count"
    with scenarios {
  play(() => {
    Cast { office, ann, ann_id, bo, station, .. } = cast()
    (attended, oldest) = (
      recorded(office, station, morning(0), ann_id),
      recorded(office, station, morning(-26), ann_id, :missed),
    )
    asking = Server.excuses.ask(reserve(ann, station, morning(3), ann_id), "Dentist")
    expect bo.send(asking) fails e and e.kind is :not_found
    expect office.send(asking) fails e and e.message.contains("Only the vendor")
    ann.send(asking)
    expect ann.send(asking) fails e and e.message.contains("already asked")
    expect ann.send(Server.excuses.ask(attended, "Oops")) fails e
      and e.message.contains("already counts")
    move_clock(24h)
    expect ann.send(Server.excuses.ask(oldest, "Ill")) fails e
      and e.message.contains("too long ago")
  })
}

test "a request outlasts a mark of missed, and goes when the shift is canceled" with scenarios {
  play(() => {
    Cast { office, ann, ann_id, station, .. } = cast()
    ids = [morning(1), morning(3)].map(shift => reserve(ann, station, shift, ann_id))
    for id in ids { ann.send(Server.excuses.ask(id, "Flu")) }
    first = copy office.send(Server.excuses.waiting())[0]
    office.send(Server.attendance.record(Seen.of(first.mark), :missed))
    ann.send(Server.bookings.cancel(ids[1]))
    expect office.send(Server.excuses.waiting()).map(row => row.shift) == [morning(1)]
  })
}

test "a request is still waiting after the office corrects a mark of attended"
    with scenarios, test_tabs {
  play(() => {
    Cast { office, ann, ann_id, station, .. } = cast()
    ann.send(Server.excuses.ask(reserve(ann, station, morning(1), ann_id), "Flu"))
    desk = office.open_tab("/office/day")
    desk.click("Attended: ann, Mon 1 Mar, morning")
    expect desk.count(css(".inbox")) == 0

    desk.click("Missed: ann, Mon 1 Mar, morning")
    expect ann.open_tab("/record").texts(css("tbody .badge")) == ["Missed", "Asked to be excused"]
    expect desk.texts(css(".inbox q")) == ["Flu"]
  })
}
