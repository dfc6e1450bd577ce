import test_tabs { BrowserTab, css }
import server/scenarios { becomes_true, wait }
import ../share/shifts { afternoon, march, morning }
import ./account { joined }
import ./bookings
import ./main { play }
import ./scene_helpers { Cast, cast, recorded, reserve }
import ./vendors

fn slots(tab: BrowserTab) -> List<Text> { tab.texts(css(".slot b")) }

test "a vendor books an open shift and cancels it" with scenarios, test_tabs {
  play(() => {
    Cast { ann, bo, bo_id, market, .. } = cast()
    _ = reserve(bo, market, afternoon(2), bo_id)
    tab = ann.open_tab("/book")
    tab.click("Tuesday 2 March")
    expect tab.texts(css("h3")) == ["Market", "Station"]
    expect slots(tab) == ["Open", "Taken", "Open", "Open"]

    tab.click("Book Station, Tue 2 Mar, morning")
    expect slots(tab) == ["You're booked elsewhere", "Taken", "Yours", "Open"]
    expect tab.texts(css(".day-strip small"))[..3] == ["4 open", "1 open", "4 open"]

    tab.click("Cancel Station, Tue 2 Mar, morning")
    tab.click("Cancel the shift")
    expect slots(tab) == ["Open", "Taken", "Open", "Open"]
  })
}

test "the regular is offered first pick, and others are told when it opens"
    with scenarios, test_tabs {
  play(() => {
    Cast { office, ann, ann_id, bo, station, .. } = cast()
    _ = recorded(office, station, morning(0), ann_id)
    tab = ann.open_tab("/book?date=2027-03-09")
    expect tab.texts(css("h3")) == ["Station", "Market"]
    expect slots(tab)
      == ["Your first pick", "Your first pick", "Opens Tue 2 Mar", "Opens Tue 2 Mar"]
    expect tab.texts(css(".day-strip small"))[7..9] == ["4 open", "2 open"]

    tab.click("Book Station, Tue 9 Mar, afternoon")
    expect slots(bo.open_tab("/book?date=2027-03-09"))[2..] == ["Opens Tue 2 Mar", "Taken"]
  })
}

test "the board offers just the shifts that the server will book or cancel" with scenarios {
  play(() => {
    Cast { office, ann, ann_id, bo_id, station, market, .. } = cast()
    _ = recorded(office, station, morning(0), ann_id)
    _ = recorded(office, station, morning(8), ann_id, :excused)
    _ = (
      reserve(office, market, afternoon(1), ann_id),
      reserve(office, market, afternoon(8), bo_id),
    )
    wait(5h)
    for day in [1, 8, 9, 15] {
      for pitch in ann.send(Server.board.of_day(march(day))).pitches {
        for offer in pitch.offers {
          booking = Server.bookings.book(pitch.id, offer.shift, ann_id)
          match offer.slot {
            :open | :first_pick => ann.send(Server.bookings.cancel(ann.send(booking)))
            :mine(id, false) => { expect ann.send(Server.bookings.cancel(id)) fails _ }
            else => { expect ann.send(booking) fails _ }
          }
        }
      }
    }
  })
}

test "of two vendors who both see a shift as open, the second is told that it's gone"
    with scenarios, test_tabs {
  play(() => {
    Cast { ann, bo, .. } = cast()
    (slow, quick) = (ann.open_tab("/book"), bo.open_tab("/book"))
    slow.set_network(:late_request(2s))
    slow.click("Book Station, Mon 1 Mar, afternoon")
    quick.click("Book Station, Mon 1 Mar, afternoon")
    expect becomes_true(15s, () => slow.is_visible("Someone else has booked that shift."))
    expect slots(slow)[3] == "Taken" and slots(quick)[3] == "Yours"
  })
}

test "a shift is booked once, whatever the network does" with scenarios, test_tabs {
  play(() => {
    tab = cast().ann.open_tab("/book")
    tab.set_network(each(:lost_request(1), :lost_reply(1), :repeat(5s)))
    tab.click("Book Station, Mon 1 Mar, afternoon")
    wait(45s)
    expect slots(tab)[3] == "Yours" and not tab.has_text(css("body"), "already has a booking")
  })
}

test "a screen that's left open keeps up with the clock" with scenarios, test_tabs {
  play(() => {
    tab = cast().ann.open_tab("/book")
    wait(4h + 5m)
    expect becomes_true(6m, () => slots(tab) == ["Over", "Open", "Over", "Open"])
  })
}

test "the board leaves out closed pitches, and is only for vendors who are selling" with scenarios {
  play(() => {
    Cast { office, ann, bo, bo_id, market, .. } = cast()
    office.send(Server.pitches.set_closed(market, true))
    office.send(Server.vendors.set_left(bo_id, true))
    long_ago = ann.send(Server.board.of_day(march(-3)))
    expect long_ago.date == march(1) and long_ago.pitches.map(it => it.details.name) == ["Station"]
    for outsider in [bo, joined("mal")] {
      expect outsider.send(Server.board.of_day(none)) fails e and e.kind is :forbidden
    }
  })
}

test "a pitch's own screen has the vendor's standing and every day that can be booked"
    with scenarios, test_tabs {
  play(() => {
    Cast { office, ann, ann_id, bo_id, station, .. } = cast()
    for day in [-1, 0] { _ = recorded(office, station, morning(day), bo_id) }
    _ = reserve(office, station, afternoon(1), bo_id)
    tab = ann.open_tab("/book")
    tab.click("Station")
    expect tab.texts(css(".verdict b")) == ["Not in the running yet"]
    _ = recorded(office, station, afternoon(0), ann_id)
    expect becomes_true(15s, () => tab.texts(css(".verdict b")) == ["2 shifts to go"])

    tab.click("Book Station, Mon 8 Mar, afternoon")
    shown = slots(tab)
    expect shown.size == 30 and shown[..2] == ["Open", "Taken"]
    expect shown[14..17] == ["Open", "Yours", "Opens Tue 2 Mar"]

    office.send(Server.pitches.set_closed(station, true))
    expect becomes_true(15s, () => tab.is_visible("Station is closed."))
  })
}

test "an excused vendor sees that they're away, and others see the shift as taken"
    with scenarios, test_tabs {
  play(() => {
    Cast { office, ann, ann_id, bo, station, .. } = cast()
    _ = recorded(office, station, afternoon(1), ann_id, :excused)
    expect slots(ann.open_tab("/book"))[3] == "You're down as away"
    expect slots(bo.open_tab("/book"))[3] == "Taken"
  })
}
