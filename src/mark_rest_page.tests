// "Mark the rest attended", as the office sees it on the day sheet.
import calls { Seen }
import test_tabs { BrowserTab, css }
import server/scenarios { becomes_true, move_clock }
import ../share/shifts { afternoon, morning }
import ./account { signed_in }
import ./attendance { Mark }
import ./bookings
import ./excuses
import ./main { play }
import ./people { invited, promote }
import ./pitches
import ./scene_helpers {
  Cast, add_pitch, add_vendor, attendance_on, booked_days, cast, mark, marks_on, recorded, reserve,
}

const button = "Mark the rest attended"
const refusal = "Nothing was saved, since a listed shift has changed. The new list is above."

// It's 20:00, so both of today's shifts are over.
fn evening_cast() -> Cast {
  move_clock(11h)
  cast()
}

// Returns the ids of Ann's morning and Bo's afternoon at the Station.
fn book_ann_and_bo(people: Cast) -> (Text, Text) {
  Cast { office, ann_id, bo_id, station, .. } = people
  (reserve(office, station, morning(1), ann_id), reserve(office, station, afternoon(1), bo_id))
}

fn listed(tab: BrowserTab) -> List<Text> { tab.texts(css("dialog li")) }
fn left_out(tab: BrowserTab) -> List<Text> { tab.texts(css("dialog .muted")) }

test "the office is shown the rest of the day, and backs out or marks it"
    with scenarios, test_tabs {
  play(() => {
    people = evening_cast()
    Cast { office, market, .. } = people
    _ = book_ann_and_bo(people)
    _ = recorded(office, market, morning(1), add_vendor(office, "cy"), :missed)
    booking_id = recorded(office, market, afternoon(1), add_vendor(office, "di"), :excused)
    office.send(Server.attendance.release(Seen.of(Mark { booking_id, attendance: :excused })))
    _ = reserve(office, market, afternoon(1), add_vendor(office, "ed"))

    (tab, before) = (office.open_tab("/office/day"), marks_on(office, 1))
    tab.click(button)
    expect listed(tab) == ["Market, afternoon ed", "Station, morning ann", "Station, afternoon bo"]
    expect left_out(tab).is_empty()
    tab.click(css("dialog button", text: "Cancel"))
    expect tab.count(css("dialog li")) == 0 and marks_on(office, 1) == before

    tab.click(button)
    tab.click("Mark 3 attended")
    expect tab.is_visible("3 shifts were marked attended.") and not tab.is_visible(button)
    expect tab.texts(css("hgroup p")) == ["5 booked · 3 attended · 1 missed · 1 excused"]
    expect marks_on(office, 1)[1] == Mark { booking_id, attendance: :excused, is_released: true }
  })
}

test "only the sheet's own day is marked, even on a pitch that has closed"
    with scenarios, test_tabs {
  play(() => {
    Cast { office, ann_id, station, .. } = evening_cast()
    for day in -1..=1 { _ = reserve(office, station, morning(day), ann_id) }
    office.send(Server.pitches.set_closed(station, true))

    tab = office.open_tab("/office/day?date=2027-02-27")
    tab.click(button)
    tab.click("Mark 1 attended")
    expect tab.is_visible("1 shift was marked attended.")
    expect [-1, 0, 1].flat_map(day => attendance_on(office, day))
      == [:attended, :unrecorded, :unrecorded]
    tab.visit("/office/day?date=2027-02-26")
    expect tab.texts(css("h1")) == ["Friday 26 February"] and not tab.is_visible(button)
  })
}

test "a shift whose request is waiting is left out, and one whose request was declined isn't"
    with scenarios, test_tabs {
  play(() => {
    people = evening_cast()
    (anns, bos) = book_ann_and_bo(people)
    people.ann.send(Server.excuses.ask(anns, "Flu"))
    people.bo.send(Server.excuses.ask(bos, "A match is on"))

    tab = people.office.open_tab("/office/day")
    tab.click("Decline bo, Mon 1 Mar, afternoon")
    tab.click(button)
    expect listed(tab) == ["Station, afternoon bo"]
    expect left_out(tab) == ["1 shift was left out, since a request to be excused is waiting."]
    tab.click("Mark 1 attended")
    expect attendance_on(people.office, 1) == [:unrecorded, :attended]
    expect tab.texts(css(".inbox q")) == ["Flu"] and not tab.is_visible(button)
  })
}

test "a colleague's mark stops the open list, and a colleague's booking doesn't"
    with scenarios, test_tabs {
  play(() => {
    (people, (colleague, _)) = (evening_cast(), invited("clerk", :staff))
    (anns, _) = book_ann_and_bo(people)
    tab = people.office.open_tab("/office/day")
    tab.click(button)
    mark(colleague, anns, :missed)
    expect becomes_true(15s, () => tab.has_text(css("main > header"), "1 missed"))
    expect listed(tab) == ["Station, morning ann", "Station, afternoon bo"]

    tab.click("Mark 2 attended")
    expect tab.is_visible(refusal) and listed(tab) == ["Station, afternoon bo"]
    expect attendance_on(colleague, 1) == [:missed, :unrecorded]

    _ = reserve(colleague, people.market, morning(1), add_vendor(colleague, "cy"))
    expect becomes_true(15s, () => tab.has_text(css("main > header"), "3 booked"))
    expect listed(tab) == ["Station, afternoon bo"]
    tab.click("Mark 1 attended")
    expect attendance_on(colleague, 1) == [:unrecorded, :missed, :attended]

    tab.click(button)
    expect listed(tab) == ["Market, morning cy"] and not tab.is_visible(refusal)
  })
}

test "a request that's made and declined again stops the open list only if its words differ"
    with scenarios, test_tabs {
  (second_reason, is_marked) = each(("Flu", true), ("A cold", false))
  play(() => {
    Cast { office, ann, ann_id, station, .. } = cast()
    id = reserve(ann, station, morning(1), ann_id)
    ann.send(Server.excuses.ask(id, "Flu"))
    office.send(Server.excuses.decline(Seen.of(marks_on(office, 1)[0])))
    tab = office.open_tab("/office/day")
    tab.click(button)
    ann.send(Server.excuses.ask(id, second_reason))
    office.send(Server.excuses.decline(Seen.of(marks_on(office, 1)[0])))

    tab.click("Mark 1 attended")
    expect tab.is_visible(refusal) != is_marked
    expect attendance_on(office, 1) == [if is_marked { :attended } else { :unrecorded }]
  })
}

test "the marks can change the regular, and can be corrected" with scenarios, test_tabs {
  play(() => {
    Cast { office, ann, ann_id, bo_id, station, .. } = evening_cast()
    _ = recorded(office, station, morning(-2), ann_id)
    _ = reserve(ann, station, morning(12), ann_id)
    for shift in [morning(1), afternoon(1)] { _ = reserve(office, station, shift, bo_id) }

    tab = office.open_tab("/office/day")
    tab.click(button)
    tab.click("Mark 2 attended")
    expect tab.texts(css(".regular-mark")) == ["bo"] and booked_days(office, ann_id) == [12]
    tab.click("Missed: bo, Mon 1 Mar, afternoon")
    expect tab.texts(css(".regular-mark")) == ["ann"]
  })
}

test "one confirmation marks both shifts on 200 pitches" with scenarios, test_tabs {
  set_time_limit(5m)
  play(() => {
    move_clock(11h)
    office = signed_in("admin")
    for number in 0..200 {
      (pitch_id, vendor_id) =
        (add_pitch(office, "Corner {number}"), add_vendor(office, "Vendor {number}"))
      for shift in [morning(0), afternoon(0)] { _ = reserve(office, pitch_id, shift, vendor_id) }
    }

    tab = office.open_tab("/office/day?date=2027-02-28")
    tab.click(button)
    expect tab.count(css("dialog li")) == 400
    tab.click("Mark 400 attended")
    expect tab.is_visible("400 shifts were marked attended.")
    expect tab.texts(css("hgroup p")) == ["400 booked · 400 attended"]
  })
}

test "a shift that hasn't started is left out, even if it starts while the list is open"
    with scenarios, test_tabs {
  play(() => {
    people = cast()
    _ = book_ann_and_bo(people)
    _ = reserve(people.office, people.station, morning(2), people.ann_id)
    tab = people.office.open_tab("/office/day?date=2027-03-02")
    expect tab.texts(css("hgroup p")) == ["1 booked"] and not tab.is_visible(button)

    tab.visit("/office/day")
    tab.click(button)
    expect left_out(tab) == ["1 shift was left out, since it's too early to record."]
    move_clock(4h)
    expect becomes_true(3m, () => tab.texts(css(".day-strip strong")) == ["2 to record"])
    expect listed(tab) == ["Station, morning ann"]
    tab.click("Mark 1 attended")
    expect attendance_on(people.office, 1) == [:attended, :unrecorded] and tab.is_visible(button)
  })
}

test "a vendor who works in the office marks everyone's shifts but their own"
    with scenarios, test_tabs {
  play(() => {
    people = evening_cast()
    (_, bos) = book_ann_and_bo(people)
    _ = reserve(people.office, people.market, morning(1), people.bo_id)
    people.bo.send(Server.excuses.ask(bos, "Flu"))
    promote("bo", :staff)

    tab = people.bo.open_tab("/office/day")
    tab.click(button)
    expect listed(tab) == ["Station, morning ann"]
    expect left_out(tab) == ["2 shifts were left out, since a colleague has to mark your own."]
    tab.click("Mark 1 attended")
    expect attendance_on(people.office, 1) == [:unrecorded, :attended, :unrecorded]
    expect not tab.is_visible(button)
  })
}

test "the office is told if all of the listed shifts are canceled or asked about meanwhile"
    with scenarios, test_tabs {
  play(() => {
    people = evening_cast()
    (anns, bos) = book_ann_and_bo(people)
    tab = people.office.open_tab("/office/day")
    tab.click(button)
    people.office.send(Server.bookings.cancel(anns))
    people.bo.send(Server.excuses.ask(bos, "Flu"))
    expect becomes_true(15s, () => tab.count(css(".mark-rest")) == 0)

    tab.click("Mark 2 attended")
    expect tab.is_visible(refusal) and tab.is_visible("There's nothing left to mark.")
    expect left_out(tab) == ["1 shift was left out, since a request to be excused is waiting."]
    expect tab.texts(css("dialog button")) == ["Close"]
    tab.click("Close")
    expect not tab.is_visible(refusal) and attendance_on(people.office, 1) == [:unrecorded]
  })
}

test "an open list keeps to its day past midnight, and its replacement has any new booking"
    with scenarios, test_tabs {
  play(() => {
    people = evening_cast()
    Cast { office, ann_id, station, market, .. } = people
    (anns, _) = book_ann_and_bo(people)
    _ = reserve(office, station, morning(2), ann_id)
    tab = office.open_tab("/office/day")
    tab.click(button)
    move_clock(12h)
    mark(office, anns, :excused)
    _ = reserve(office, market, afternoon(1), ann_id)
    expect becomes_true(3m, () => tab.texts(css("h1")) == ["Tuesday 2 March"])

    tab.click("Mark 2 attended")
    expect tab.is_visible(refusal) and tab.is_visible("Monday 1 March · 2 shifts")
    expect listed(tab) == ["Market, afternoon ann", "Station, afternoon bo"]
    tab.click("Mark 2 attended")
    expect attendance_on(office, 1) == [:attended, :excused, :attended]
    expect attendance_on(office, 2) == [:unrecorded]
  })
}

test "going back to another day closes the list" with scenarios, test_tabs {
  play(() => {
    people = evening_cast()
    _ = book_ann_and_bo(people)
    tab = people.office.open_tab("/office/day?date=2027-02-28")
    tab.click(css("header a", text: "Today"))
    tab.click(button)
    tab.back()
    expect tab.texts(css("h1")) == ["Sunday 28 February"] and listed(tab).is_empty()
  })
}

test "a confirmation whose reply is lost still says how many it marked" with scenarios, test_tabs {
  play(() => {
    people = evening_cast()
    _ = book_ann_and_bo(people)
    tab = people.office.open_tab("/office/day")
    tab.click(button)
    tab.set_network(:lost_reply(1))
    tab.click("Mark 2 attended")
    expect becomes_true(15s, () => tab.is_visible("2 shifts were marked attended."))
    expect not tab.is_visible(refusal) and attendance_on(people.office, 1) == [:attended, :attended]
  })
}

test "a refusal is shown even if the list was closed while it was being sent"
    with scenarios, test_tabs {
  play(() => {
    people = evening_cast()
    (anns, _) = book_ann_and_bo(people)
    tab = people.office.open_tab("/office/day")
    tab.click(button)
    tab.set_network(:late_request(2s))
    tab.click("Mark 2 attended")
    tab.press("escape")
    mark(people.office, anns, :missed)
    expect becomes_true(15s, () => tab.is_visible(refusal))
    expect listed(tab) == ["Station, afternoon bo"]
  })
}
