import test_tabs { BrowserTab, css }
import server/scenarios
import ../share/shifts { afternoon, morning }
import ./account { joined }
import ./board
import ./home
import ./main { play }
import ./pitches
import ./scene_helpers {
  Cast, add_usual, booked_days, cast, cast_with_a_regular, pass_days, recorded, reserve, week_of,
}
import ./vendors

test "a vendor has one usual shift for a weekday and half, which another vendor may share"
    with scenarios {
  play(() => {
    Cast { office, ann, ann_id, bo, bo_id, station, market } = cast_with_a_regular()
    add_usual(ann, ann_id, station, [:wednesday, :monday, :monday])
    expect add_usual(ann, ann_id, market, [:monday]) fails e
      and e.message == "ann already has a usual shift on Monday morning."
    expect add_usual(office, ann_id, station, [:tuesday, :wednesday]) fails e
      and e.message == "ann already has a usual shift on Wednesday morning."
    expect add_usual(ann, ann_id, station, []) fails e and e.message == "Choose at least one day."
    expect add_usual(ann, ann_id, "nowhere", [:friday]) fails e and e.kind is :not_found

    add_usual(office, ann_id, market, [:monday], :afternoon)
    add_usual(bo, bo_id, station, [:monday])
    expect week_of(office, ann_id).map(row => "{row.weekly.text()}, {row.pitch_name}")
      == ["Monday morning, Station", "Monday afternoon, Market", "Wednesday morning, Station"]
    expect ann.send(Server.home.overview())?.usual_week == week_of(office, ann_id)
  })
}

test "nobody but the office sees, adds or removes someone else's usual shifts" with scenarios {
  play(() => {
    Cast { office, ann, ann_id, bo, station, .. } = cast()
    add_usual(ann, ann_id, station, [:monday, :tuesday])
    ids = week_of(ann, ann_id).map(row => row.id)
    for stranger in [bo, joined("mal")] {
      expect week_of(stranger, ann_id) fails e and e.kind is :not_found
      expect add_usual(stranger, ann_id, station, [:monday]) fails e and e.kind is :not_found
      expect stranger.send(Server.usual_week.remove(ids[0])) fails e and e.kind is :not_found
    }

    ann.send(Server.usual_week.remove(ids[0]))
    office.send(Server.usual_week.remove(ids[1]))
    expect week_of(ann, ann_id).is_empty()
  })
}

test "the office and vendors can list the open pitches, but someone who has just joined can't"
    with scenarios {
  play(() => {
    Cast { office, ann, market, .. } = cast()
    office.send(Server.pitches.set_closed(market, true))
    for client in [office, ann] {
      expect client.send(Server.board.open_pitches()).map(it => it.name) == ["Station"]
    }

    expect joined("mal").send(Server.board.open_pitches()) fails e and e.kind is :forbidden
  })
}

fn add_by_form(tab: BrowserTab, pitch: Str, choices: [Str]) {
  tab.click("Add usual shifts")
  tab.click(css("#pitch"))
  tab.click(css("[role=option]", text: pitch))
  for choice in choices { tab.click(choice) }
  tab.click("Add")
}

fn shown_week(tab: BrowserTab) -> List<Text> { tab.texts(css(".usual-week li > div > *")) }

test "a vendor or the office adds several days at once, sees what wasn't booked, and removes one"
    with scenarios, test_tabs {
  set_time_limit(2m)
  is_office = each(false, true)
  play(() => {
    Cast { office, ann, ann_id, bo, bo_id, station, .. } = cast_with_a_regular()
    _ = reserve(bo, station, morning(3), bo_id)
    tab = if is_office { office.open_tab("/office/vendors/{ann_id}") } else { ann.open_tab("/") }
    add_by_form(tab, "Station", ["Monday", "Wednesday", "Morning"])
    expect shown_week(tab) == [
      "Monday morning",
      "Station",
      "Wednesday morning",
      "Station",
      "Couldn't be booked: Wed 3 Mar.",
    ]

    tab.click("Remove Wednesday morning")
    tab.click("Remove it")
    expect shown_week(tab) == ["Monday morning", "Station"]
    expect booked_days(ann, ann_id) == [8, 10, 15]

    add_by_form(tab, "Market", ["Morning"])
    expect tab.is_visible("Choose at least one day.")
    tab.click("Monday")
    tab.click("Add")
    expect tab.is_visible("ann already has a usual shift on Monday morning.")
  })
}

test "the usual week says why a shift is paused, and when it will resume"
    with scenarios, test_tabs {
  play(() => {
    Cast { office, ann, ann_id, station, .. } = cast()
    add_usual(ann, ann_id, station, [:friday])
    tab = ann.open_tab("/")
    expect shown_week(tab).last()
      == "Paused, since it needs a recent shift there that was attended or excused."

    _ = recorded(office, station, morning(0), ann_id)
    for (is_closed, has_left, expected) in [
      (true, false, "Paused, since the pitch is closed."),
      (false, true, "Paused, since the vendor has left."),
      (false, false, "Its next dates will be tried at midnight."),
    ] {
      office.send(Server.pitches.set_closed(station, is_closed))
      office.send(Server.vendors.set_left(ann_id, has_left))
      tab.reload()
      expect shown_week(tab) == ["Friday morning", "Station", expected]
    }

    pass_days(1)
    tab.reload()
    expect shown_week(tab) == ["Friday morning", "Station"]
  })
}
