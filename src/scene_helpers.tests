// The helpers that scenes in more than one file use. Those for accounts and roles are in
// account.tests and people.tests.
//
// Scenes start on Monday 1 March 2027, just after 9:00, so that day's morning shift is under way. A
// day that's an Int is counted as `march` counts it.
import calls { Seen }
import test_tabs { BrowserTab, css }
import server/scenarios { TestClient, move_clock, wait }
import ../share/shifts { Half, Shift, Weekday, afternoon, day_of, march, morning }
import ./account { joined, signed_in }
import ./attendance { Mark }
import ./booking { Attendance }
import ./bookings
import ./day_sheet
import ./history
import ./newcomers
import ./pitches { PitchDetails }
import ./time_away { Outcome }
import ./usual_week { UsualRow }
import ./vendors { VendorDetails }

// ## Setting the scene

// What most scenes begin with: the office, two vendors who sign in, and two pitches.
pub data Cast {
  office: TestClient,
  ann: TestClient,
  ann_id: Text,
  bo: TestClient,
  bo_id: Text,
  station: Text,
  market: Text,
}

pub fn cast() -> Cast {
  office = signed_in("admin")
  ((ann, ann_id), (bo, bo_id)) = (let_in(office, "ann"), let_in(office, "bo"))
  (station, market) = (add_pitch(office, "Station"), add_pitch(office, "Market"))
  Cast { office, ann, ann_id, bo, bo_id, station, market }
}

// Ann has attended the station's last seven mornings, so she's its regular. Bo has one afternoon.
pub fn cast_with_a_regular() -> Cast {
  people = cast()
  for day in -6..=0 {
    _ = recorded(people.office, people.station, morning(day), people.ann_id)
  }

  _ = recorded(people.office, people.station, afternoon(0), people.bo_id)
  people
}

// Ann leads by six shifts to three, but four of hers are about to drop out.
pub fn give_ann_a_fading_lead(people: Cast) {
  for shift in [
    morning(-26), afternoon(-26), morning(-25), afternoon(-25), morning(-8), morning(-7),
  ] {
    _ = recorded(people.office, people.station, shift, people.ann_id)
  }

  for day in -4..=-2 {
    _ = recorded(people.office, people.station, afternoon(day), people.bo_id)
  }
}

// Goes on to the same time on a later day, letting each night's round run.
pub fn pass_days(days: Int) {
  for _ in 0..days {
    move_clock(24h)
    wait(3s)
  }
}

// ## Pitches and vendors

// Returns the new pitch's id.
pub fn add_pitch(office: TestClient, name: Str) -> Text {
  office.send(Server.pitches.add(PitchDetails { name }))
}

// Adds a vendor who has no account, and returns their id.
pub fn add_vendor(office: TestClient, name: Str) -> Text {
  office.send(Server.vendors.add(VendorDetails { name }))
}

// Has someone join, and lets them in. Returns their client and their vendor id.
pub fn let_in(office: TestClient, name: Str) -> (TestClient, Text) {
  vendor = joined(name)
  (vendor, office.send(Server.newcomers.add_as_vendor(waiting_id(office, name))))
}

pub fn waiting_id(office: TestClient, name: Str) -> Text {
  waiting = office.send(Server.newcomers.list())
  copy (waiting.first_where(it => it.name == name) else panic("not waiting")).account_id
}

// ## Bookings

// Returns the booking's id.
pub fn reserve(client: TestClient, pitch_id: Str, shift: Shift, vendor_id: Str) -> Text {
  client.send(Server.bookings.book(pitch_id, shift, vendor_id))
}

pub fn cancel(client: TestClient, vendor_id: Str, shift: Shift) {
  client.send(Server.bookings.cancel(booking_id_of(client, vendor_id, shift)))
}

pub fn booking_id_of(client: TestClient, vendor_id: Str, shift: Shift) -> Text {
  rows = client.send(Server.history.of_vendor(vendor_id)).shifts
  rows.first_where(row => row.shift == shift)?.id else panic("that shift isn't booked")
}

// The days in March or later on which the vendor has a booking.
pub fn booked_days(client: TestClient, vendor_id: Str) -> List<Int> {
  rows = client.send(Server.history.of_vendor(vendor_id)).shifts
  rows.reversed().map(row => day_of(row.shift.date)).filter(day => day >= 1)
}

// ## Attendance and standing

pub fn mark(office: TestClient, booking_id: Str, to: Attendance, from: Attendance = :unrecorded) {
  office.send(Server.attendance.record(Seen.of(Mark { booking_id, attendance: from }), to))
}

// Has the office book a shift and record it. Returns the booking's id.
pub fn recorded(
  office: TestClient,
  pitch_id: Str,
  shift: Shift,
  vendor_id: Str,
  attendance: Attendance = :attended,
) -> Text {
  id = reserve(office, pitch_id, shift, vendor_id)
  mark(office, id, attendance)
  id
}

// The vendor's bookings from `first` on, as in "3 excused" or "8 excused, released".
pub fn marks(client: TestClient, vendor_id: Str, first: Int = 1) -> List<Text> {
  rows = client.send(Server.history.of_vendor(vendor_id)).shifts.reversed()
  rows.filter(row => day_of(row.shift.date) >= first).map(row => {
    released = if row.mark.is_released { ", released" } else { "" }
    "{day_of(row.shift.date)} {row.mark.attendance.name}{released}"
  })
}

// A day's marks, in the sheet's order.
pub fn marks_on(office: TestClient, day: Int) -> List<Mark> {
  office.send(Server.day_sheet.of_day(march(day))).pitches
    .flat_map(pitch => pitch.shifts.flat_map(slot => slot.bookings.map(row => row.mark)))
}

pub fn attendance_on(office: TestClient, day: Int) -> List<Attendance> {
  marks_on(office, day).map(it => it.attendance)
}

pub fn verdicts(tab: BrowserTab) -> List<Text> { tab.texts(css(".verdict > *")) }

// ## Usual shifts

pub fn add_usual(
  client: TestClient,
  vendor_id: Str,
  pitch_id: Str,
  weekdays: [Weekday],
  half: Half = :morning,
) {
  client.send(Server.usual_week.add(vendor_id, pitch_id, weekdays, half))
}

pub fn week_of(client: TestClient, vendor_id: Str) -> List<UsualRow> {
  client.send(Server.history.of_vendor(vendor_id)).usual_week
}

pub fn unbooked_days(client: TestClient, vendor_id: Str) -> List<Int> {
  week_of(client, vendor_id).flat_map(row => row.unbooked.map(day_of)).sorted()
}

// ## Time away

pub fn give_time_away(
  office: TestClient,
  vendor_id: Str,
  first: Int,
  last: Int,
  releases: Bool = false,
) -> Outcome {
  listed = Seen.of(week_of(office, vendor_id).map(row => row.id))
  office.send(Server.time_away.excuse(vendor_id, march(first), march(last), releases, listed))
}

// The first and last day of each time away that's shown.
pub fn days_away(client: TestClient, vendor_id: Str) -> List<(Int, Int)> {
  shown = client.send(Server.history.of_vendor(vendor_id)).times_away
  shown.map(row => (day_of(row.first_day), day_of(row.last_day)))
}
