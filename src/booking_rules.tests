// These tests break each rule on purpose.
import ../share/shifts { afternoon, march, morning }
import ./booking { Attendance, Request }
import ./rule_helpers { booked, broken_rule, broken_rule_in, link_to_ann, marked, sample_state }
import ./state { Vendor }

fn adding(who: Str, stored: Private<Booking>) -> Text {
  broken_rule(who, db => db.bookings.put("new", stored))
}

test "a vendor changes only their own bookings" {
  rule = "a vendor changes only their own bookings"
  expect adding(each("ann", "office"), booked("ann", morning(3))) == ""
  expect adding(each("bo", "stranger"), booked("ann", morning(3))) == rule
  expect broken_rule("bo", db => db.bookings.remove("tomorrow")) == rule
}

test "a vendor can't book a shift that's over, or cancel one that has started" {
  rule = "a vendor can't book a shift that's over, or cancel one that has started"
  expect adding("bo", booked("bo", afternoon(0))) == rule
  expect adding("office", booked("bo", afternoon(0))) == ""
  expect broken_rule("ann", db => db.bookings.remove("now")) == rule
  expect broken_rule("ann", db => db.bookings.remove("tomorrow")) == ""
}

test "only the regular books early" {
  rule = "only the regular books early"
  expect adding("bo", booked("bo", afternoon(8))) == ""
  expect adding(each("bo", "office"), booked("bo", morning(9))) == rule
  expect adding("ann", booked("ann", afternoon(15))) == ""
  expect adding("ann", booked("ann", morning(16))) == rule
  expect adding("ann", booked("ann", morning(9), "market")) == rule
}

// While the ledger is right, the rule above refuses these first, so this asks the recount itself.
test "a recount agrees that whoever books early is the regular" {
  (made, passes) = each(
    (booked("bo", afternoon(8)), true),
    (booked("bo", morning(9)), false),
    (booked("ann", morning(9)), true),
    (booked("ann", morning(9), "market"), false),
  )
  before = sample_state()
  var after = copy before
  after.bookings.put("new", made)
  expect early_ones_pass_a_recount(before, after, Today { date: march(1), hour: 9 }) == passes
}

test "a booking never moves" {
  moved =
    each(booked("bo", morning(2)), booked("ann", morning(3)), booked("ann", morning(2), "market"))
  expect broken_rule("office", db => db.bookings.put("tomorrow", moved)) == "a booking never moves"
}

test "neither a pitch nor a vendor is booked twice for one shift" {
  clashing = each(booked("bo", morning(2)), booked("ann", morning(2), "market"))
  expect adding("office", clashing) == "neither a pitch nor a vendor is booked twice for one shift"
}

test "a change that cancels a booking leaves the vendors and the house rules alone" {
  rule = "a change that cancels a booking leaves the vendors and the house rules alone"
  cause = each(0..3)
  expect rule == broken_rule("office", db => {
    db.bookings.remove("tomorrow")
    match cause {
      0 => db.periods.recent_days = 7
      1 => db.zone = "Asia/Tokyo"
      else => db.vendors.put("ann", Vendor { name: "Ann", badge: "", has_left: true })
    }
  })
}

test "a released pitch can go to someone else, and can't then be taken back" {
  released = Booking {
    pitch_id: "station",
    shift: morning(2),
    attendance: :excused,
    is_released: true,
  }

  expect "" == broken_rule("office", db => {
    db.bookings.put("tomorrow", Private("ann", released))
    db.bookings.put("stand-in", booked("bo", morning(2)))
  })

  var before = sample_state()
  before.bookings.put("tomorrow", Private("ann", released))
  before.bookings.put("stand-in", booked("bo", morning(2)))
  var after = copy before
  after.bookings.put("tomorrow", booked("ann", morning(2)))
  expect not have_one_vendor_each(before, after)
}

fn close(edit db: State, pitch_id: Str) {
  _ = db.pitches.update(pitch_id, pitch => { pitch.is_closed = true })
}

test "a closed pitch, or a vendor who has left, gets no new booking" {
  rule = "a closed pitch, or a vendor who has left, gets no new booking"
  var before = sample_state()
  close(edit before, "station")
  _ = before.vendors.update("ann", vendor => { vendor.has_left = true })
  (vendor_id, pitch_id, expected) = each(
    ("bo", "market", ""),
    ("bo", "station", rule),
    ("ann", "market", rule),
    ("bo", "nowhere", rule),
    ("nobody", "market", rule),
  )
  made = booked(vendor_id, morning(3), pitch_id)
  expect broken_rule_in(before, "office", db => db.bookings.put("new", made)) == expected

  // What was booked already can still be recorded or canceled.
  expect broken_rule_in(before, "office", db => db.bookings.put("now", marked(1, :attended))) == ""
  expect broken_rule_in(before, "ann", db => db.bookings.remove("tomorrow")) == ""
}

test "closing a pitch cancels no booking" {
  expect broken_rule("office", db => close(edit db, "station")) == ""
  expect "closing a pitch cancels no booking" == broken_rule("office", db => {
    close(edit db, "station")
    db.bookings.remove("tomorrow")
  })
}

test "a booking isn't canceled to make way for another, or along with a change to one" {
  rule = "a change that cancels a booking touches no other"
  expect rule == broken_rule("office", db => {
    db.bookings.remove("tomorrow")
    db.bookings.put("new", booked("bo", morning(2)))
  })

  expect rule == broken_rule("office", db => {
    for id in ["now", "tomorrow"] { db.bookings.remove(id) }
  })

  expect rule == broken_rule("office", db => {
    db.bookings.remove("tomorrow")
    db.bookings.put("last week", marked(-6, :missed))
  })
}

test "to their own bookings, staff and admins can do just what a vendor can" {
  var versions: List<Private<Booking>?> = [none]
  (who, shift) = (each("clerk", "office"), each(afternoon(0), morning(1), morning(2)))
  for attendance in Attendance.all {
    for request in [none, some(false), some(true)] {
      booking = Booking {
        pitch_id: "station",
        shift,
        attendance,
        request: request.map(is_answered => Request { reason: "Flu", is_answered }),
      }

      versions.push(Private("ann", booking))
      if attendance is :missed | :excused {
        versions.push(Private("ann", Booking { ..booking, is_released: true }))
      }
    }
  }

  for was in versions {
    var as_vendor = sample_state()
    for id in ["now", "tomorrow"] { as_vendor.bookings.remove(id) }
    set_row(edit as_vendor, was)
    var promoted = copy as_vendor
    link_to_ann(edit promoted, who)
    for now in versions {
      expect broken_rule_in(promoted, who, db => set_row(edit db, now))
        == broken_rule_in(as_vendor, "ann", db => set_row(edit db, now))
    }

    expect broken_rule_in(promoted, who, db => db.bookings.put("new", booked("bo", morning(0))))
      == ""
  }
}

fn set_row(edit db: State, row: Private<Booking>?) {
  if row is some(stored) { db.bookings.put("own", stored) } else { db.bookings.remove("own") }
}
