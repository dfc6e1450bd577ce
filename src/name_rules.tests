// These tests break each rule on purpose.
import ./rule_helpers { broken_rule_in }
import ./state { Pitch, Vendor }

// A book from before these rules, with two pitches and two badges that look alike.
fn book_with_look_alikes() -> State {
  var db = State {}
  db.pitches.insert("spaced", Pitch { name: "Market Place", area: "", note: "" })
  db.pitches.insert("joined", Pitch { name: "Marketplace", area: "", note: "" })
  db.vendors.insert("spaced", Vendor { name: "John Smith", badge: "A 12" })
  db.vendors.insert("joined", Vendor { name: "John Smith", badge: "A12" })
  db
}

test "a pitch's new name differs from the others by more than spacing" {
  rule = "a pitch's new name differs from the others by more than spacing"
  (id, name, expected) = each(
    ("new", "Marketplace", rule),
    ("new", "market\u{200b} place", rule),
    ("new", "Market Square", ""),
    ("joined", "Market Place", rule),
    ("joined", "Marketplace", ""),
    ("joined", "Corn Exchange", ""),
  )
  pitch = Pitch { name, area: "Centre", note: "" }
  expect broken_rule_in(book_with_look_alikes(), "clerk", db => db.pitches.put(id, pitch))
    == expected
}

test "a new badge differs from the others by more than spacing" {
  rule = "a new badge differs from the others by more than spacing"
  (id, badge, expected) = each(
    ("new", "A12", rule),
    ("new", "a 1 2\u{200b}", rule),
    ("new", "A 21", ""),
    ("new", "", ""),
    ("joined", "A 12", rule),
    ("joined", "A12", ""),
  )
  vendor = Vendor { name: "Cy", badge }
  expect broken_rule_in(book_with_look_alikes(), "clerk", db => db.vendors.put(id, vendor))
    == expected
}
