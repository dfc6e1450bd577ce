import server/scenarios { TestClient, move_clock }
import ../share/shifts { Weekday, afternoon, march, morning }
import ./attendance { recorded }
import ./bookings { Cast, cast, reserve }
import ./history
import ./main { play }
import ./pitches
import ./usual_week { add_usual, cast_with_a_regular, week_of }
import ./vendors

// Days are counted as `march` counts them.
pub fn day_of(date: Date) -> Int { date.day_number() - march(0).day_number() }

// The days in March or later on which the vendor has a booking.
pub fn booked_days(client: TestClient, vendor_id: Str) -> List<Int> {
  rows = client.send(Server.history.of_vendor(vendor_id)).shifts
  rows.reversed().map(row => day_of(row.shift.date)).filter(day => day >= 1)
}

pub fn unbooked_days(client: TestClient, vendor_id: Str) -> List<Int> {
  week_of(client, vendor_id).flat_map(row => row.unbooked.map(day_of)).sorted()
}

pub fn booking_id_of(client: TestClient, vendor_id: Str, shift: Shift) -> Text {
  rows = client.send(Server.history.of_vendor(vendor_id)).shifts
  rows.first_where(row => row.shift == shift)?.id else panic("that shift isn't booked")
}

fn cancel(client: TestClient, vendor_id: Str, shift: Shift) {
  client.send(Server.bookings.cancel(booking_id_of(client, vendor_id, shift)))
}

test "a new usual shift books the dates that haven't started, as far as its vendor can book"
    with scenarios {
  play(() => {
    Cast { office, ann, ann_id, bo_id, station, .. } = cast_with_a_regular()
    add_usual(ann, ann_id, station, [:monday, :wednesday])
    add_usual(office, bo_id, station, [:monday, :tuesday], :afternoon)
    expect booked_days(ann, ann_id) == [3, 8, 10, 15] and unbooked_days(ann, ann_id) == []
    expect booked_days(office, bo_id) == [1, 2, 8] and unbooked_days(office, bo_id) == []
  })
}

test "a date that couldn't be booked is shown until it starts, or is booked by hand"
    with scenarios {
  play(() => {
    Cast { ann, ann_id, bo, bo_id, station, market, .. } = cast_with_a_regular()
    _ = (reserve(bo, station, morning(2), bo_id), reserve(bo, station, morning(3), bo_id))
    _ = (reserve(ann, market, morning(4), ann_id), reserve(ann, station, morning(5), ann_id))
    add_usual(ann, ann_id, station, Weekday.all)
    expect unbooked_days(ann, ann_id) == [2, 3, 4]

    cancel(ann, ann_id, morning(5))
    cancel(bo, bo_id, morning(3))
    _ = reserve(ann, station, morning(3), ann_id)
    move_clock(21h)
    expect unbooked_days(ann, ann_id) == [2, 4]
    move_clock(1h)
    expect unbooked_days(ann, ann_id) == [4]
  })
}

test "a usual shift that's added while it would be paused says why, and tries nothing"
    with scenarios {
  why = each(Pause.all)
  play(() => {
    Cast { office, ann, ann_id, station, market, .. } = cast()
    _ = recorded(office, market, morning(-1), ann_id)
    _ = recorded(office, station, morning(0), ann_id, :missed)
    _ = recorded(office, station, morning(2), ann_id, :excused)
    if why is not :nothing_counts {
      _ = recorded(office, station, morning(-26), ann_id, :excused)
    }

    office.send(Server.pitches.set_closed(station, why is :pitch_closed))
    office.send(Server.vendors.set_left(ann_id, why is :vendor_left))

    add_usual(ann, ann_id, station, [:friday])
    expect week_of(ann, ann_id)[0].pause == why
    expect booked_days(ann, ann_id) == [2] and unbooked_days(ann, ann_id) == []
  })
}
