import test_tabs { css }
import server/scenarios
import ../share/shifts { afternoon, march, morning }
import ./account { joined }
import ./house_rules
import ./main { play }
import ./scene_helpers { Cast, add_vendor, cast, mark, recorded, reserve }

test "the office books for a vendor, marks them, and corrects the mark" with scenarios, test_tabs {
  play(() => {
    office = cast().office
    _ = add_vendor(office, "Cy")
    tab = office.open_tab("/")
    tab.click("Book Station, Mon 1 Mar, morning")
    tab.type("Vendor", "Cy")
    tab.press("tab")
    tab.click(css("dialog .primary"))
    expect tab.texts(css(".line a")) == ["Cy"] and tab.texts(css("hgroup p")) == ["1 booked"]

    tab.click("Attended: Cy, Mon 1 Mar, morning")
    expect tab.texts(css(".sheet-title p")) == ["No regular yet", "Cy"]
    expect tab.texts(css("hgroup p")) == ["1 booked · 1 attended"]
    expect not tab.is_visible("Cancel Cy, Mon 1 Mar, morning")

    tab.click("Missed: Cy, Mon 1 Mar, morning")
    expect tab.texts(css(".sheet-title p")) == ["No regular yet", "No regular yet"]
    expect tab.texts(css(".marks [aria-pressed=true]")) == ["Missed"]

    tab.click("Missed: Cy, Mon 1 Mar, morning")
    tab.click("Cancel Cy, Mon 1 Mar, morning")
    tab.click("Cancel the shift")
    expect tab.texts(css("hgroup p")) == ["0 booked"]
  })
}

test "the office is shown what's still to record, oldest first" with scenarios, test_tabs {
  play(() => {
    Cast { office, ann_id, bo_id, station, market, .. } = cast()
    for shift in [morning(-9), afternoon(0), morning(1), afternoon(1), morning(3)] {
      _ = reserve(office, station, shift, ann_id)
    }

    _ = recorded(office, market, morning(-12), bo_id)
    tab = office.open_tab("/office/day")
    expect tab.texts(css(".day-strip small"))[..3] == ["1 to record", "0 booked", "1 booked"]
    expect tab.texts(css(".marks [aria-pressed]")) == ["Attended", "Missed", "Excused", "Excuse"]
    expect tab.has_text(css(".alert"), "2 earlier shifts are still to record")

    tab.click("Go to Fri 19 Feb")
    tab.click("Attended: ann, Fri 19 Feb, morning")
    expect tab.has_text(css(".alert"), "1 earlier shift is") and tab.is_visible("Go to Sun 28 Feb")
  })
}

test "a week ahead, the office can only book the regular" with scenarios, test_tabs {
  play(() => {
    Cast { office, ann_id, station, .. } = cast()
    _ = recorded(office, station, morning(0), ann_id)
    tab = office.open_tab("/office/day?date=2027-03-02")
    tab.click("A week later")
    expect tab.texts(css(".line p span"))
      == ["Can't be booked", "Can't be booked", "Open to the regular", "Open to the regular"]
    tab.click("Book Station, Tue 9 Mar, afternoon")
    tab.click("Book the regular, ann")
    expect tab.texts(css(".line a")) == ["ann"]
  })
}

test "a clerk who hasn't seen a colleague's mark is stopped" with scenarios, test_tabs {
  play(() => {
    Cast { office, ann_id, station, .. } = cast()
    id = reserve(office, station, morning(1), ann_id)
    tab = office.open_tab("/office/day")
    tab.set_network(:late_request(2s))
    tab.click("Missed: ann, Mon 1 Mar, morning")
    mark(office, id, :excused)
    expect scenarios.becomes_true(15s, () => tab.has_text(css("body"), "changed since"))
    expect tab.texts(css(".marks [aria-pressed=true]")) == ["Excused"]
  })
}

test "a closed pitch is only listed while it has a booking" with scenarios {
  play(() => {
    Cast { office, ann_id, station, market, .. } = cast()
    _ = reserve(office, station, morning(1), ann_id)
    for id in [station, market] { office.send(Server.pitches.set_closed(id, true)) }
    listed = office.send(Server.day_sheet.of_day(none)).pitches
    expect listed.map(it => it.name) == ["Station"] and listed[0].shifts[1].opening is :to_nobody
  })
}

test "the office books a pitch's days ahead from its own screen" with scenarios, test_tabs {
  play(() => {
    Cast { office, ann_id, bo_id, station, market, .. } = cast()
    _ = recorded(office, station, morning(0), ann_id)
    _ = (reserve(office, station, afternoon(2), bo_id), reserve(office, market, morning(3), bo_id))
    tab = office.open_tab("/office/pitches/{station}")
    tab.click("Book Station, Mon 15 Mar, morning")
    tab.click("Book the regular, ann")
    expect tab.count(css(".sheet > li")) == 15 and tab.texts(css(".line a")) == ["bo", "ann"]
    expect tab.texts(css(".sheet > li:nth-child(2) .cell:last-child a")) == ["bo"]
  })
}

test "the office is reminded of newcomers, and of a time zone that isn't its own"
    with scenarios, test_tabs {
  play(() => {
    office = cast().office
    expect office.open_tab("/office/day").count(css(".alert")) == 0
    _ = joined("cy")
    office.send(Server.house_rules.set_zone("Pacific/Honolulu"))
    tab = office.open_tab("/office/day")
    expect tab.texts(css("h1")) == ["Sunday 28 February"]
    expect tab.texts(css(".alert")) == [
      "1 person is waiting to be let in. See who",
      "Shifts start and end by the time in Pacific/Honolulu, which isn't this device's time. An admin can change that",
    ]
  })
}

test "the sheet offers Book from the oldest day that counts to the last that the regular can have"
    with scenarios {
  play(() => {
    Cast { office, ann_id, station, .. } = cast()
    _ = recorded(office, station, morning(0), ann_id)
    openings = [-27, -26, 8, 9, 15, 16].map(day => {
      office.send(Server.day_sheet.of_day(march(day))).pitches[1].shifts[0].opening
    })

    expect openings == [:to_nobody, :to_anyone, :to_anyone, :to_regular, :to_regular, :to_nobody]
  })
}

test "the arrows move a week at a time" with scenarios, test_tabs {
  play(() => {
    tab = cast().office.open_tab("/office/day?date=2027-03-03")
    tab.click("A week earlier")
    expect tab.texts(css("h1")) == ["Wednesday 24 February"]
    expect tab.texts(css(".day-strip b")) == ["22", "23", "24", "25", "26", "27", "28"]
  })
}
