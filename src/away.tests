// Time away for a vendor who has usual shifts.
import calls { Seen }
import server/scenarios { TestClient, move_clock }
import ../share/shifts { Weekday, march, morning }
import ./account { signed_in }
import ./attendance { mark, recorded }
import ./bookings { Cast, reserve }
import ./history
import ./main { play }
import ./people { promote }
import ./standings
import ./time_away { Outcome, days_away }
import ./usual_booking { booked_days, day_of, pass_days, unbooked_days }
import ./usual_week { add_usual, cast_with_a_regular, week_of }
import ./pitches

pub fn give_time_away(
  office: TestClient,
  vendor_id: Str,
  first: Int,
  last: Int,
  releases: Bool = false,
) -> Outcome {
  listed = Seen.of(week_of(office, vendor_id).map(row => row.id))
  office.send(Server.time_away.excuse(vendor_id, march(first), march(last), releases, listed))
}

// The vendor's bookings from `first` on, as in "3 excused" or "8 excused, released".
fn marks(client: TestClient, vendor_id: Str, first: Int = 1) -> List<Text> {
  rows = client.send(Server.history.of_vendor(vendor_id)).shifts.reversed()
  rows.filter(row => day_of(row.shift.date) >= first).map(row => {
    released = if row.mark.is_released { ", released" } else { "" }
    "{day_of(row.shift.date)} {row.mark.attendance.name}{released}"
  })
}

// Ann has attended every morning that still counts, has this one, and usually has them all.
pub fn cast_with_a_daily_regular() -> Cast {
  people = cast_with_a_regular()
  Cast { office, ann, ann_id, station, .. } = people
  for day in -26..=-7 { _ = recorded(office, station, morning(day), ann_id) }
  _ = reserve(ann, station, morning(1), ann_id)
  add_usual(ann, ann_id, station, Weekday.all)
  people
}

test "a regular keeps their pitch through five weeks away, though a stand-in works every shift"
    with scenarios {
  set_time_limit(2m)
  play(() => {
    Cast { office, ann_id, bo_id, station, .. } = cast_with_a_daily_regular()
    expect give_time_away(office, ann_id, 1, 35, releases: true)
      == Outcome { excused: 15, notice: none }
    for day in 1..=35 {
      // A session doesn't last five weeks.
      (clerk, bo) = (signed_in("admin"), signed_in("bo"))
      mark(clerk, reserve(bo, station, morning(day), bo_id), :attended)
      expect clerk.send(Server.standings.of_pitch(station))[0].name == "ann"
      expect marks(clerk, ann_id, first: 36).first()
        == (if day >= 22 { some("36 unrecorded") } else { none })
      if day < 35 { pass_days(1) }
    }

    move_clock(3h)
    expect signed_in("admin")
        .send(Server.standings.of_pitch(station))
        .map(it => (it.name, it.shifts))
      == [("ann", 28), ("bo", 28)]
  })
}

test "time away covers what the office adds later, but not what its vendor does, even as staff"
    with scenarios {
  is_staff = each(false, true)
  play(() => {
    Cast { office, ann, ann_id, station, .. } = cast_with_a_regular()
    add_usual(ann, ann_id, station, [:monday])
    expect give_time_away(office, ann_id, 2, 31).excused == 2
    expect marks(ann, ann_id) == ["8 excused", "15 excused"]

    if is_staff { promote("ann", :staff) }
    add_usual(ann, ann_id, station, [:thursday])
    _ = reserve(ann, station, morning(5), ann_id)
    add_usual(office, ann_id, station, [:saturday])
    expect marks(ann, ann_id) == [
      "4 unrecorded", "5 unrecorded", "6 excused", "8 excused", "11 unrecorded", "13 excused",
      "15 excused",
    ]

    pass_days(7)
    expect marks(ann, ann_id, first: 16) == ["18 unrecorded", "20 excused", "22 excused"]
  })
}

test "a usual shift that one time away leaves out is covered by the next" with scenarios {
  play(() => {
    Cast { office, ann, ann_id, station, .. } = cast_with_a_regular()
    _ = reserve(ann, station, morning(2), ann_id)
    _ = give_time_away(office, ann_id, 2, 16)
    add_usual(ann, ann_id, station, [:tuesday])
    expect give_time_away(office, ann_id, 23, 23, releases: true)
      == Outcome { excused: 0, notice: none }
    pass_days(15)
    expect marks(ann, ann_id)
      == ["2 excused", "9 unrecorded", "16 unrecorded", "23 excused, released", "30 unrecorded"]
  })
}

test "the office can add usual shifts for a vendor who went away with none" with scenarios {
  play(() => {
    Cast { office, ann, ann_id, station, .. } = cast_with_a_regular()
    for day in 1..=7 { _ = reserve(ann, station, morning(day), ann_id) }
    notice = "Mon 8 Mar to Sun 4 Apr aren't covered. ann has no booking then, so nothing counts for them on those days."
    expect give_time_away(office, ann_id, 1, 35) == Outcome { excused: 7, notice }

    add_usual(office, ann_id, station, Weekday.all)
    expect marks(ann, ann_id) == List.filled_by(15, i => "{i + 1} excused")
    expect unbooked_days(ann, ann_id) == []
  })
}

test "a shift that's released as it's booked goes to the next vendor who usually has it"
    with scenarios {
  play(() => {
    Cast { office, ann, ann_id, bo, bo_id, station, .. } = cast_with_a_regular()
    _ = reserve(bo, station, morning(4), bo_id)
    office.send(Server.pitches.set_closed(station, true))
    add_usual(bo, bo_id, station, [:friday])
    add_usual(ann, ann_id, station, [:thursday, :friday])
    _ = give_time_away(office, ann_id, 1, 5, releases: true)
    office.send(Server.pitches.set_closed(station, false))
    pass_days(1)
    expect marks(bo, bo_id) == ["4 unrecorded", "5 unrecorded"]

    // She couldn't have booked the 4th by hand, so she doesn't get it even as a released shift.
    expect marks(ann, ann_id) == ["5 excused, released", "11 unrecorded", "12 unrecorded"]
  })
}

test "time away is refused if the vendor has a usual shift that the office wasn't shown"
    with scenarios {
  play(() => {
    Cast { office, ann, ann_id, station, .. } = cast_with_a_regular()
    add_usual(ann, ann_id, station, [:monday])
    listed = Seen.of(week_of(office, ann_id).map(row => row.id))
    add_usual(ann, ann_id, station, [:tuesday])
    expect office.send(Server.time_away.excuse(ann_id, march(2), march(31), false, listed)) fails e
      and e.message.starts_with("Their usual shifts have changed.")
    expect days_away(office, ann_id) == []
  })
}
