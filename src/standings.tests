import test_tabs { css }
import server/scenarios
import ../share/shifts { afternoon, morning }
import ./attendance { recorded }
import ./bookings { Cast, cast }
import ./main { play }
import ./vendors { add_vendor }

test "the office sees who is in the running for a pitch, in order" with scenarios, test_tabs {
  play(() => {
    Cast { office, ann_id, bo_id, station, .. } = cast()
    cy_id = add_vendor(office, "Cy")
    _ = recorded(office, station, morning(-9), cy_id)
    for day in [-3, -2] {
      _ = (
        recorded(office, station, afternoon(day), ann_id),
        recorded(office, station, morning(day), bo_id, :excused),
      )
    }

    _ = recorded(office, station, morning(0), ann_id, :missed)
    tab = office.open_tab("/office/pitches")
    expect tab.texts(css("tbody td:nth-child(3)")) == ["Nobody yet", "bo"]

    tab.click("Station")
    expect tab.texts(css("tbody td")) == [
      "bo", "2", "Thu 25 Feb 2027", "The regular",
      "ann", "2", "Thu 25 Feb 2027", "1 more",
      "Cy", "1", "Fri 19 Feb 2027", "1 more",
    ]
    expect tab.attribute(css("tr:nth-child(3) .count i"), "style").map(it => it.contains("50%"))
      == true
  })
}
