import tasks
import test_tabs { css }
import server/scenarios
import ../share/shifts { morning }
import ./account { signed_in }
import ./excuses
import ./main { play }
import ./scene_helpers { Cast, add_vendor, cast, recorded, reserve }

test "the office adds a vendor who has no email, edits them and notes that they've left"
    with scenarios, test_tabs {
  play(() => {
    tab = signed_in("admin").open_tab("/office/vendors")
    tab.click("Add a vendor")
    tab.type("Name", "Ann")
    tab.click("Save")
    tab.click("Ann")
    tab.click("Edit")
    tab.type("Badge number", "114")
    tab.click("Save")
    tab.click("Mark as left")
    tab.click("They've left")
    tab.click("Vendors")
    expect tab.texts(css("tbody td")) == ["Ann", "114", "Through the office", "Has left"]
  })
}

test "vendors may share a name if a badge tells them apart, but may not share a badge"
    with scenarios {
  play(() => {
    office = signed_in("admin")
    _ = add_vendor(office, "Ann")
    expect add_vendor(office, "ann") fails e and e.message.starts_with("Ann is already listed.")
    _ = office.send(Server.vendors.add(VendorDetails { name: "Ann", badge: "12" }))
    _ = office.send(Server.vendors.add(VendorDetails { name: "Bo", badge: "a7" }))
    expect office.send(Server.vendors.add(VendorDetails { name: "Cy", badge: "A7" })) fails e
      and e.message == "Bo already has that badge."
  })
}

test "the day sheet tells two vendors with the same name apart" with scenarios, test_tabs {
  play(() => {
    Cast { office, station, market, .. } = cast()
    for (pitch_id, badge) in [(market, "12"), (station, "40")] {
      john_id = office.send(Server.vendors.add(VendorDetails { name: "John", badge }))
      _ = reserve(office, pitch_id, morning(1), john_id)
    }

    expect office.open_tab("/office/day").texts(css(".line a")) == ["John (12)", "John (40)"]
  })
}

test "wherever the office is shown a vendor among others, their badge is there too"
    with scenarios, test_tabs {
  play(() => {
    Cast { office, ann, ann_id, station, .. } = cast()
    change = Edit.of(VendorDetails { name: "ann" }, VendorDetails { name: "John", badge: "12" })
    _ = office.send(Server.vendors.update(ann_id, change))
    _ = recorded(office, station, morning(0), ann_id)
    ann.send(Server.excuses.ask(reserve(ann, station, morning(1), ann_id), "Flu"))

    tab = office.open_tab("/office/pitches")
    for step in ["Day sheet", "Pitches", "Station", "Book Station, Tue 9 Mar, morning"] {
      tab.click(step)
      shown = tab.screen()
      expect shown.contains("John (12)") and not shown.replace("John (12)", "").contains("John")
    }
  })
}

test "a vendor is refused exactly when they'd look like one who is listed, or share a badge"
    with scenarios {
  // The entries in each group look the same on a page, or have the same badge.
  groups: List<List<(Text, Text)>> = [
    [("Al Bo", ""), ("al bo", ""), (" Al  Bo", " "), ("Al\u{a0}Bo", "")],
    [("Al Bo", "1"), ("Al Bo (1)", ""), ("AL  BO", " 1 ")],
    [("Al Bo", "a 2"), ("Cy", "A  2")],
    [("AlBo", "")],
  ]
  first = each(0..4)
  play(() => {
    office = signed_in("admin")
    for at, group in groups {
      for turn in 0..group.size {
        (name, badge) = copy group[(first + turn) % group.size]
        details = VendorDetails { name, badge }
        expect (office.post_call(Server.vendors.add(details)).status() == 200) == (turn == 0)
      }

      expect office.send(Server.vendors.list()).size == at + 1
    }
  })
}

test "a badge is no look-alike of itself" with scenarios {
  play(() => {
    (office, john) = (signed_in("admin"), VendorDetails { name: "John Smith", badge: "A 12" })
    id = office.send(Server.vendors.add(john))
    _ = office.send(Server.vendors.update(id, Edit.of(john, VendorDetails {
      ..john,
      badge: "A12",
    })))

    expect office.send(Server.vendors.one(id)).label == "John Smith (A12)"
  })
}

test "a badge is taken however it's spaced, and whatever is pasted with it" with scenarios {
  play(() => {
    office = signed_in("admin")
    _ = office.send(Server.vendors.add(VendorDetails { name: "John Smith", badge: "A 12" }))
    _ = office.send(Server.vendors.add(VendorDetails { name: "Cy", badge: "12" }))
    (bo_id, bo) = (add_vendor(office, "Bo"), VendorDetails { name: "Bo" })
    taken: List<(Badge, Text)> = [
      ("A12", "John Smith"),
      ("a 1 2", "John Smith"),
      ("12\u{200b}", "Cy"),
      ("\u{202a}12\u{202c}", "Cy"),
    ]
    for (badge, holder) in taken {
      refusal = "{holder} already has that badge."
      expect office.send(Server.vendors.add(VendorDetails { name: "John Smith", badge })) fails e
        and e.message == refusal
      expect office.send(Server.vendors.update(bo_id, Edit.of(bo, VendorDetails {
        ..bo,
        badge,
      }))) fails e and e.message == refusal
    }

    _ = office.send(Server.vendors.add(VendorDetails { name: "Di", badge: "A 21" }))
  })
}

test "vendors' names can differ by a space, but not by an invisible character" with scenarios {
  play(() => {
    office = signed_in("admin")
    _ = (add_vendor(office, "Li Na"), add_vendor(office, "Lina"))
    expect add_vendor(office, "Lina\u{200b}") fails e
      and e.message.starts_with("Lina is already listed.")

    // A badge that can't be seen tells nobody apart.
    expect office.send(Server.vendors.add(VendorDetails {
      name: "Lina",
      badge: "\u{200b}",
    })) fails e and e.message.starts_with("Lina is already listed.")
  })
}

test "of three spellings of a badge that are sent at once, one is saved" with scenarios {
  play(() => {
    office = signed_in("admin")
    badges: List<Badge> = ["A 12", "A12", "a12\u{200b}"]
    simulate(only: [], () => {
      replies = tasks.map_index(badges.size, i => {
        office.post_call(Server.vendors.add(VendorDetails { name: "Vendor {i}", badge: badges[i] }))
      })

      expect replies.count(reply => reply.status() == 200) == 1
      expect replies.count(reply => reply.contains("already has that badge")) == 2
    })
  })
}
