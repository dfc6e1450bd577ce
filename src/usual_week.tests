import server/scenarios { TestClient }
import ../share/shifts { afternoon, morning }
import ./account { joined }
import ./attendance { recorded }
import ./bookings { Cast, cast }
import ./history
import ./home
import ./main { play }

// Ann has attended the station's last seven mornings, so she's its regular. Bo has one afternoon.
pub fn cast_with_a_regular() -> Cast {
  people = cast()
  for day in -6..=0 {
    _ = recorded(people.office, people.station, morning(day), people.ann_id)
  }

  _ = recorded(people.office, people.station, afternoon(0), people.bo_id)
  people
}

pub fn add_usual(
  client: TestClient,
  vendor_id: Str,
  pitch_id: Str,
  weekdays: [Weekday],
  half: Half = :morning,
) {
  client.send(Server.usual_week.add(vendor_id, pitch_id, weekdays, half))
}

pub fn week_of(client: TestClient, vendor_id: Str) -> List<UsualRow> {
  client.send(Server.history.of_vendor(vendor_id)).usual_week
}

test "a vendor has one usual shift for a weekday and half, which another vendor may share"
    with scenarios {
  play(() => {
    Cast { office, ann, ann_id, bo, bo_id, station, market } = cast_with_a_regular()
    add_usual(ann, ann_id, station, [:wednesday, :monday, :monday])
    expect add_usual(ann, ann_id, market, [:monday]) fails e
      and e.message == "ann already has a usual shift on Monday morning."
    expect add_usual(office, ann_id, station, [:tuesday, :wednesday]) fails e
      and e.message == "ann already has a usual shift on Wednesday morning."
    expect add_usual(ann, ann_id, station, []) fails e and e.message == "Choose at least one day."
    expect add_usual(ann, ann_id, "nowhere", [:friday]) fails e and e.kind is :not_found

    add_usual(office, ann_id, market, [:monday], :afternoon)
    add_usual(bo, bo_id, station, [:monday])
    expect week_of(office, ann_id).map(row => "{row.weekly.text()}, {row.pitch_name}")
      == ["Monday morning, Station", "Monday afternoon, Market", "Wednesday morning, Station"]
    expect ann.send(Server.home.overview())?.usual_week == week_of(office, ann_id)
  })
}

test "nobody but the office sees, adds or removes someone else's usual shifts" with scenarios {
  play(() => {
    Cast { office, ann, ann_id, bo, station, .. } = cast()
    add_usual(ann, ann_id, station, [:monday, :tuesday])
    ids = week_of(ann, ann_id).map(row => row.id)
    for stranger in [bo, joined("mal")] {
      expect week_of(stranger, ann_id) fails e and e.kind is :not_found
      expect add_usual(stranger, ann_id, station, [:monday]) fails e and e.kind is :not_found
      expect stranger.send(Server.usual_week.remove(ids[0])) fails e and e.kind is :not_found
    }

    ann.send(Server.usual_week.remove(ids[0]))
    office.send(Server.usual_week.remove(ids[1]))
    expect week_of(ann, ann_id).is_empty()
  })
}
