import test_tabs { css }
import server/scenarios
import ./account { signed_in }
import ./main { play }
import ./scene_helpers { add_pitch }

test "the office adds a pitch, renames it and closes it" with scenarios, test_tabs {
  play(() => {
    tab = signed_in("admin").open_tab("/office/pitches")
    tab.click("Add a pitch")
    tab.type("Name", "Station")
    tab.type("Area", "Centre")
    tab.click("Save")
    tab.click("Station")
    tab.click("Edit")
    tab.type("Name", "Station steps")
    tab.click("Save")
    expect tab.texts(css("h1")) == ["Station steps"]

    tab.click("Close pitch")
    tab.click("Close it")
    tab.click("Pitches")
    expect tab.texts(css("tbody td")) == ["Station steps", "Centre", "Nobody yet", "Closed"]
  })
}

test "two pitches can't have names that look alike" with scenarios {
  play(() => {
    office = signed_in("admin")
    (_, market) = (add_pitch(office, "Station"), add_pitch(office, "Market"))
    renaming = Edit.of(PitchDetails { name: "Market" }, PitchDetails { name: "station" })
    expect add_pitch(office, " STATION") fails e and e.message.contains("already a pitch")
    _ = add_pitch(office, "Bus stop")
    expect add_pitch(office, "Bus  stop") fails e and e.message.contains("already a pitch")
    expect office.send(Server.pitches.update(market, renaming)) fails e
      and e.message.contains("already a pitch")
  })
}

test "a pitch's name is taken however it's spaced, and whatever is pasted with it" with scenarios {
  play(() => {
    office = signed_in("admin")
    _ = add_pitch(office, "Market Place")
    for name in ["Marketplace", "Market Place\u{200b}", "Mar\u{ad}ket Place"] {
      expect add_pitch(office, name) fails e and e.message.contains("already a pitch")
    }
  })
}

test "a pitch's name is no look-alike of itself" with scenarios {
  play(() => {
    office = signed_in("admin")
    id = add_pitch(office, "Market Place")
    joining = Edit.of(PitchDetails { name: "Market Place" }, PitchDetails { name: "Marketplace" })
    _ = office.send(Server.pitches.update(id, joining))
    expect office.send(Server.pitches.one(id)).details.name == "Marketplace"
  })
}
