// Days are counted from 1 March, so day 0 is 28 February and day -19 is the 9th.
import test_tabs
import server/scenarios { TestClient, move_clock }
import ../share/shifts { afternoon, morning }
import ./history
import ./home
import ./main { play }
import ./people { promote }
import ./scene_helpers { Cast, cast, give_ann_a_fading_lead, mark, recorded, verdicts }
import ./standings

test "far from the regular, a vendor is told more than 3, and the office the exact figure"
    with scenarios, test_tabs {
  (attendance, needed) =
    each((Attendance.attended, 21), (Attendance.missed, 20), (Attendance.excused, 21))
  play(() => {
    Cast { office, ann, ann_id, bo, bo_id, station, .. } = cast()
    for day in -19..=0 { _ = recorded(office, station, morning(day), ann_id) }
    _ = recorded(office, station, afternoon(0), bo_id)
    _ = recorded(office, station, morning(1), ann_id, attendance)

    expect verdicts(bo.open_tab("/"))[0] == "More than 3 shifts to go"
    expect verdicts(ann.open_tab("/"))[..2]
      == ["The regular", "Another vendor is more than 3 shifts from taking over."]
    expect not is_warned(ann)
    expect office.send(Server.standings.of_pitch(station)).map(it => it.needed) == [0, needed]
    expect verdicts(office.open_tab("/office/vendors/{bo_id}"))[0] == "{needed} shifts to go"

    promote("bo", :staff)
    expect bo.send(Server.history.of_vendor(bo_id)).pitches[0].standing is :far_behind
  })
}

test "a figure of 3 is given to both vendors, and one of 4 to neither" with scenarios, test_tabs {
  play(() => {
    Cast { office, ann, ann_id, bo, bo_id, station, .. } = cast()
    for day in -4..=0 { _ = recorded(office, station, morning(day), ann_id) }
    for day in [-2, -1] { _ = recorded(office, station, afternoon(day), bo_id) }
    latest = recorded(office, station, afternoon(0), bo_id)
    expect verdicts(ann.open_tab("/"))[1] == "Another vendor is 3 shifts from taking over."
    expect verdicts(bo.open_tab("/"))[0] == "3 shifts to go"

    mark(office, latest, :unrecorded, from: :attended)
    expect verdicts(ann.open_tab("/"))[1]
      == "Another vendor is more than 3 shifts from taking over."
    expect verdicts(bo.open_tab("/"))[0] == "More than 3 shifts to go"
  })
}

test "a regular with no rival is told what a newcomer would need, in the same words"
    with scenarios, test_tabs {
  play(() => {
    Cast { office, ann, ann_id, station, .. } = cast()
    for day in [-1, 0] { _ = recorded(office, station, morning(day), ann_id) }
    expect verdicts(ann.open_tab("/")) == [
      "The regular",
      "Another vendor is 3 shifts from taking over.",
      "With no more worked, shifts here count until Sat 27 Mar.",
    ]
    expect not is_warned(ann)
  })
}

test "a shift that's excused ahead sets the last day, even if none counts for a while before it"
    with scenarios, test_tabs {
  play(() => {
    Cast { office, ann, ann_id, station, .. } = cast()
    _ = recorded(office, station, morning(-17), ann_id)
    _ = recorded(office, station, morning(14), ann_id, :excused)
    expect verdicts(ann.open_tab("/"))[2].ends_with("count until Sat 10 Apr.")
  })
}

const warning = "Without more shifts here, this standing will end soon."

fn is_warned(vendor: TestClient) -> Bool { vendor.open_tab("/").is_visible(warning) }

test "a regular whose lead is about to drop out is warned" with scenarios, test_tabs {
  play(() => {
    people = cast()
    give_ann_a_fading_lead(people)
    Cast { ann, bo, .. } = people
    expect verdicts(ann.open_tab("/"))[1]
      == "Another vendor is more than 3 shifts from taking over."
    expect is_warned(ann) and not is_warned(bo)
    move_clock(24h)
    expect verdicts(ann.open_tab("/"))[1] == "Another vendor is 2 shifts from taking over."
    expect is_warned(ann)
    move_clock(24h)
    expect verdicts(bo.open_tab("/"))[0] == "The regular" and not is_warned(ann)
  })
}

test "a regular's own excused shift can lift the warning, and a rival's doesn't bring it back"
    with scenarios, test_tabs {
  play(() => {
    people = cast()
    give_ann_a_fading_lead(people)
    Cast { office, ann, ann_id, bo_id, station, .. } = people
    _ = recorded(office, station, morning(2), ann_id, :excused)
    expect not is_warned(ann)

    before = ann.send(Server.home.overview())
    _ = recorded(office, station, afternoon(2), bo_id, :excused)
    expect ann.send(Server.home.overview()) == before
  })
}

test "a regular with no rival is warned from seven midnights before their last shift drops out"
    with scenarios, test_tabs {
  (day, is_warned_today) = each((-20, true), (-19, false))
  play(() => {
    Cast { office, ann, ann_id, station, .. } = cast()
    _ = recorded(office, station, morning(day), ann_id)
    expect is_warned(ann) == is_warned_today
    move_clock(14h + 50m)
    expect is_warned(ann) == is_warned_today
    move_clock(10m)
    expect is_warned(ann)
  })
}
