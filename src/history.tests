import test_tabs { css }
import server/scenarios { kill, move_clock, start }
import ../share/shifts { afternoon, march, morning }
import ./account { joined, signed_in }
import ./main { play }
import ./scene_helpers { Cast, booked_days, cast, recorded, reserve }
import ./standings

test "a vendor's record lists their own shifts, newest first, and outlasts a restart"
    with scenarios, test_tabs {
  play(() => {
    Cast { office, ann, ann_id, bo_id, station, market, .. } = cast()
    _ = recorded(office, station, morning(0), ann_id)
    _ = recorded(office, market, afternoon(0), ann_id, :missed)
    _ = recorded(office, market, morning(0), bo_id, :excused)
    _ = (reserve(ann, station, morning(4), ann_id), reserve(ann, market, morning(1), ann_id))
    kill()
    start([])

    tab = ann.open_tab("/record")
    expect tab.texts(css("tbody td:not(:last-child)")) == [
      "Thu 4 Mar, morning", "Station", "Booked",
      "Mon 1 Mar, morning", "Market", "Not recorded yet",
      "Sun 28 Feb, afternoon", "Market", "Missed",
      "Sun 28 Feb, morning", "Station", "Attended",
    ]
  })
}

test "the office sees a vendor's standing and record, and corrects it there"
    with scenarios, test_tabs {
  play(() => {
    Cast { office, ann_id, station, .. } = cast()
    _ = recorded(office, station, morning(0), ann_id, :missed)
    tab = office.open_tab("/office/vendors/{ann_id}")
    expect tab.texts(css(".verdict b")) == ["1 shift to go"]
    tab.click("Excused: ann, Sun 28 Feb, morning")
    expect tab.texts(css(".verdict b")) == ["The regular"]
    expect tab.texts(css("tbody .badge")) == ["Excused"]
  })
}

test "a shift leaves the record after 365 days, but still decides who started first"
    with scenarios {
  play(() => {
    Cast { office, ann_id, bo_id, station, .. } = cast()
    _ = recorded(office, station, morning(1), ann_id)
    move_clock(24h * 364)  // to 28 February 2028
    expect booked_days(signed_in("ann"), ann_id) == [1]
    move_clock(24h)
    expect booked_days(signed_in("ann"), ann_id) == []

    clerk = signed_in("admin")
    _ = recorded(clerk, station, morning(364), bo_id)
    _ = recorded(clerk, station, morning(365), ann_id)
    standings = clerk.send(Server.standings.of_pitch(station))
    expect standings.map(it => (it.name, it.shifts, it.started, it.needed))
      == [("ann", 1, march(1), 0), ("bo", 1, march(364), 1)]
  })
}

test "a vendor can't open another's record" with scenarios {
  play(() => {
    Cast { office, ann_id, bo, station, .. } = cast()
    _ = recorded(office, station, morning(0), ann_id, :missed)
    for outsider in [bo, joined("mal")] {
      expect outsider.send(Server.history.of_vendor(ann_id)) fails e and e.kind is :not_found
    }
  })
}
