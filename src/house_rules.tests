import test_tabs { css }
import server/scenarios { checkpoint, move_clock }
import ../share/shifts { march, morning }
import ./account { joined, signed_in }
import ./bookings
import ./main { play }
import ./scene_helpers { Cast, cast, mark, recorded, reserve }
import ./standings

test "an admin changes the periods, and vendors read them" with scenarios, test_tabs {
  play(() => {
    tab = signed_in("admin").open_tab("/rules")
    tab.type("Days that count as recent", "42")
    tab.type("Days ahead for anyone", "3")
    tab.type("Days ahead for the regular", "3")
    tab.click("Save periods")
    expect tab.is_visible("The regular has to be able to book further ahead than anyone else.")
    tab.type("Days ahead for the regular", "10")
    tab.click("Save periods")

    ann = joined("ann").open_tab("/rules")
    expect ann.texts(css("main strong")) == ["3 days ahead", "last 42 days", "10 days ahead"]
    expect not ann.is_visible("Save periods")
  })
}

test "an admin picks the time zone, which has to be a real one" with scenarios, test_tabs {
  play(() => {
    admin = signed_in("admin")
    tab = admin.open_tab("/rules")
    tab.type("Time zone", "Europe/Dublin")
    tab.press("tab")
    tab.click("Save time zone")
    expect admin.send(Server.house_rules.set_zone("Europe/Narnia")) fails e and e.kind is :invalid
    expect admin.send(Server.house_rules.current()).zone == "Europe/Dublin"
  })
}

fn set_utc_clock(day: Int, time: Duration) {
  move_clock(Duration.from_ms((march(day).start_of_day() + time).ms() - checkpoint().at))
}

test "shifts and days keep to the clock on the wall when it goes forward or back" with scenarios {
  // New York's clocks change at 2:00 on 14 March and 7 November, and are then this far behind UTC.
  (day, behind) = each((14, 4h), (252, 5h))
  play(() => {
    set_utc_clock(day - 1, 17h)
    Cast { office, ann, ann_id, bo, bo_id, station, market } = cast()
    office.send(Server.house_rules.set_zone("America/New_York"))
    _ = recorded(office, market, morning(day - 27), ann_id)
    id = reserve(ann, station, morning(day), ann_id)

    set_utc_clock(day, 6h + 59m + behind)
    expect mark(office, id, :attended) fails e and e.message.contains("hasn't started")
    set_utc_clock(day, 7h + behind)
    expect ann.send(Server.bookings.cancel(id)) fails e and e.message.contains("has started")
    mark(office, id, :attended)

    set_utc_clock(day, 12h + 59m + behind)
    office.send(Server.bookings.cancel(reserve(bo, market, morning(day), bo_id)))
    set_utc_clock(day, 13h + behind)
    expect reserve(bo, market, morning(day), bo_id) fails e and e.message == "That shift is over."

    // At midnight another day opens, and Ann's old shift drops out.
    set_utc_clock(day, 23h + 59m + behind)
    expect reserve(bo, station, morning(day + 8), bo_id) fails e and e.message.contains("opens to")
    expect office.send(Server.standings.of_pitch(market)).size == 1
    set_utc_clock(day, 24h + behind)
    _ = reserve(bo, station, morning(day + 8), bo_id)
    expect office.send(Server.standings.of_pitch(market)).is_empty()
  })
}
