// A book that was saved before look-alike names and badges were refused.
import calls { Edit }
import server/rules
import server/saved_state
import server/scenarios { main_host, start }
import server/store
import ../share/shifts { morning }
import ./account { signed_in }
import ./main
import ./pitches { PitchDetails }
import ./scene_helpers { reserve }
import ./state { Pitch, PitchName, Vendor }
import ./vendors { VendorDetails }

// Two of the book's tables, with none of its rules.
type OldState {
  pitches: store.Table<Text, Pitch> = store.Table(),
  vendors: store.Table<Text, Vendor> = store.Table(),
}

OldState is store.Tables

OldState is saved_state.Stored {
  fn rules(_before: OldState, _after: OldState, edit _tx: saved_state.Tx) {}
}

const old_database = saved_state.Database<OldState>.new()

fn save_look_alikes() {
  with saved_state.Store = old_database.open(saved_state.Options {}) {
    old_database.change(rules.no_caller(), (db, _) => {
      db.pitches.insert("spaced", Pitch { name: "Market Place", area: "", note: "" })
      db.pitches.insert("joined", Pitch { name: "Marketplace", area: "", note: "" })
      db.vendors.insert("spaced", Vendor { name: "John Smith", badge: "A 12" })
      db.vendors.insert("joined", Vendor { name: "John Smith", badge: "A12" })
      db.vendors.insert("typed", Vendor { name: "Lina", badge: "" })
      db.vendors.insert("pasted", Vendor { name: "Lina\u{200b}", badge: "" })
    })
  }
}

fn play_on_an_old_book(scene: fn()) {
  settings: [Str] = ["ADMIN_EMAIL=admin@example.com", "ADMIN_PASSWORD=a-password"]
  scenarios.run(main.main, autostart: false, settings: settings, () => {
    main_host().run_function(() => save_look_alikes())
    start([])
    scene()
  })
}

test "pitches that already look alike can be booked and edited, but not renamed to look alike"
    with scenarios {
  play_on_an_old_book(() => {
    office = signed_in("admin")
    pitches: List<(Text, PitchName)> = [("spaced", "Market Place"), ("joined", "Marketplace")]
    for (id, name) in pitches {
      _ = reserve(office, id, morning(2), id)
      moving = Edit.of(PitchDetails { name }, PitchDetails { name, area: "Centre" })
      _ = office.send(Server.pitches.update(id, moving))
    }

    was = PitchDetails { name: "Marketplace", area: "Centre" }
    renamed = PitchDetails { ..was, name: "Corn Exchange" }
    _ = office.send(Server.pitches.update("joined", Edit.of(was, renamed)))
    expect office.send(Server.pitches.update("joined", Edit.of(renamed, was))) fails e
      and e.message == "There's already a pitch with that name."
  })
}

test "vendors who already look alike keep what an edit leaves alone" with scenarios {
  play_on_an_old_book(() => {
    office = signed_in("admin")
    for vendor in office.send(Server.vendors.list()) {
      _ = office.send(Server.vendors.update(vendor.id, Edit.of(vendor.details, vendor.details)))
      office.send(Server.vendors.set_left(vendor.id, true))
    }

    john = VendorDetails { name: "John Smith", badge: "A12" }
    jon = VendorDetails { ..john, name: "Jon Smith" }
    _ = office.send(Server.vendors.update("joined", Edit.of(john, jon)))
    expect office.send(Server.vendors.update("joined", Edit.of(jon, VendorDetails {
      ..jon,
      badge: "A 12",
    }))) fails e and e.message == "John Smith already has that badge."
  })
}
