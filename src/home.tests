import test_tabs { css }
import server/scenarios { becomes_true, move_clock }
import ../share/shifts { afternoon, morning }
import ./main { play }
import ./pitches
import ./scene_helpers { Cast, cast, mark, recorded, reserve, verdicts }

test "each vendor sees how close they are, and a tie goes to whoever started first"
    with scenarios, test_tabs {
  play(() => {
    Cast { office, ann, ann_id, bo, bo_id, station, .. } = cast()
    _ = recorded(office, station, morning(-9), bo_id)
    _ = recorded(office, station, morning(-8), bo_id, :missed)
    for day in [-7, -6] { _ = recorded(office, station, morning(day), ann_id) }
    _ = recorded(office, station, morning(-5), ann_id, :excused)

    (anns, bos) = (ann.open_tab("/"), bo.open_tab("/"))
    expect verdicts(anns) == [
      "The regular",
      "Another vendor is 2 shifts from taking over.",
      "With no more worked, shifts here count until Mon 22 Mar.",
    ]
    expect verdicts(bos)[0] == "2 shifts to go"

    for day in [-2, -1] { _ = recorded(office, station, morning(day), bo_id) }
    expect becomes_true(15s, () => verdicts(anns)[0] == "1 shift to go")
    expect becomes_true(15s, () => {
      verdicts(bos) == [
        "The regular",
        "Another vendor is 1 shift from taking over.",
        "With no more worked, shifts here count until Fri 26 Mar.",
      ]
    })
  })
}

test "a card draws each recent shift in its place, and says what will drop out"
    with scenarios, test_tabs {
  play(() => {
    Cast { office, ann, ann_id, station, market, .. } = cast()
    for day in [-26, -20, -19] { _ = recorded(office, station, afternoon(day), ann_id) }
    _ = recorded(office, station, morning(-25), ann_id, :missed)
    _ = recorded(office, station, morning(0), ann_id, :excused)
    _ = recorded(office, station, morning(2), ann_id, :excused)
    _ = reserve(ann, market, morning(1), ann_id)

    tab = ann.open_tab("/")
    expect tab.texts(css(".progress h3")) == ["Station", "Market"]
    expect tab.texts(css(".tally")) == [
      "4 shifts count from the last 28 days. 2 will drop out within a week.",
      "0 shifts count from the last 28 days.",
    ]
    expect verdicts(tab) == [
      "The regular",
      "Another vendor is more than 3 shifts from taking over.",
      "With no more worked, shifts here count until Mon 29 Mar.",
      "1 shift to go",
      "This pitch has no regular, so one attended shift earns it.",
    ]

    expect tab.count(css(".regular .square")) == 56
    expect tab.attribute(css(".regular .squares"), "aria-label")
      == "3 attended, 1 missed, 1 excused"
    for (place, class) in [(2, "attended"), (3, "missed"), (14, "attended"), (53, "excused")] {
      expect tab.count(css(".regular .{class}:nth-child({place})")) == 1
    }
  })
}

test "a vendor whose shifts have all dropped out still wins a tie" with scenarios {
  play(() => {
    Cast { office, ann, ann_id, bo_id, station, .. } = cast()
    _ = recorded(office, station, morning(-26), ann_id)
    for day in [-3, -2] { _ = recorded(office, station, morning(day), bo_id) }
    _ = recorded(office, station, morning(0), ann_id, :missed)
    expect ann.send(Server.home.overview()).map(it => it.pitches[0].standing) == :behind(1)
    move_clock(24h)
    expect ann.send(Server.home.overview()).map(it => it.pitches[0].standing) == :outsider
    _ = recorded(office, station, morning(2), ann_id)
    expect ann.send(Server.home.overview()).map(it => it.pitches[0].standing) == :behind(1)
  })
}

test "a regular who is excused ahead of time is told how long that keeps the pitch"
    with scenarios, test_tabs {
  play(() => {
    Cast { office, ann, ann_id, station, .. } = cast()
    _ = recorded(office, station, morning(-25), ann_id)
    for day in [2, 9] {
      _ = recorded(office, station, morning(day), ann_id, :excused)
    }

    expect verdicts(ann.open_tab("/"))[2].ends_with("count until Mon 5 Apr.")
  })
}

test "a vendor's next shifts are in order, and leave out those that are over"
    with scenarios, test_tabs {
  play(() => {
    Cast { office, ann, ann_id, bo_id, station, market, .. } = cast()
    mark(office, reserve(ann, station, morning(5), ann_id), :excused)
    _ = (reserve(ann, market, afternoon(2), ann_id), reserve(ann, station, morning(1), ann_id))
    _ = (reserve(office, market, afternoon(0), ann_id), reserve(office, market, morning(3), bo_id))

    tab = ann.open_tab("/")
    expect tab.texts(css(".leaf b")) == ["1", "2", "5"]
    expect tab.texts(css(".upcoming strong")) == ["Station", "Market", "Station"]
    expect tab.texts(css(".upcoming .badge")) == ["Excused"]
    expect not tab.is_visible("Cancel Station, Mon 1 Mar, morning")
    tab.click("Cancel Market, Tue 2 Mar, afternoon")
    tab.click("Cancel the shift")
    expect tab.texts(css(".leaf b")) == ["1", "5"]
  })
}

test "a long list of shifts starts short" with scenarios, test_tabs {
  play(() => {
    Cast { ann, ann_id, station, .. } = cast()
    for day in 2..=7 { _ = reserve(ann, station, morning(day), ann_id) }
    tab = ann.open_tab("/")
    expect tab.texts(css(".leaf b")) == ["2", "3", "4", "5"]
    tab.click("Show all 6")
    expect tab.texts(css(".leaf b")) == ["2", "3", "4", "5", "6", "7"]
  })
}

test "the first screen drops a shift when it ends, and a pitch when it closes" with scenarios {
  play(() => {
    Cast { office, ann, ann_id, station, market, .. } = cast()
    _ = (reserve(ann, station, morning(1), ann_id), reserve(ann, market, afternoon(1), ann_id))
    office.send(Server.pitches.set_closed(station, true))
    move_clock(4h)
    shown = ann.send(Server.home.overview()) else panic("she's a vendor")
    expect shown.upcoming.map(row => row.pitch_name) == ["Market"]
    expect shown.pitches.map(it => it.pitch_name) == ["Market"]
  })
}
