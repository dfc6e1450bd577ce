// Excusing many shifts at once, as for a stay in hospital.
import calls
import time { Date }
import server/backend { Staff, Tx }
import server/private_rows { Private }
import ../share/shifts { Shift }
import ./access
import ./access { Viewer }
import ./booking { Booking, Bookings }
import ./booking_rules
import ./state { State }

// Excuses the vendor's shifts on these days, and returns how many. It leaves alone any that has
// been recorded, so it can't undo a colleague's mark.
export mutation excuse(
  _: Staff,
  edit db: State,
  edit tx: Tx,
  vendor_id: Text,
  first_day: Date,
  last_day: Date,
  releases_pitches: Bool,
) -> Int {
  author = access.author(db, tx)
  _ = access.vendor_to_manage(db, author, vendor_id)
  if last_day < first_day {
    fail calls.invalid("The last day can't be before the first.", field: "last_day")
  }

  from = Shift { date: first_day, half: :morning }.number()
  through = Shift { date: last_day, half: :afternoon }.number()
  ids = access.diary(db, author, vendor_id, from: from, through: through).map(entry => entry.id)

  excused = excuse_each(edit db.bookings, author, vendor_id, ids, releases_pitches)
  if excused == 0 {
    fail calls.invalid("They have no unrecorded shifts on those days.")
  }

  excused
}

fn excuse_each(
  edit bookings: Bookings,
  viewer: Viewer,
  vendor_id: Str,
  ids: [Text],
  releases_pitches: Bool,
) -> Int {
  // The proofs of `State.rules` rest on these.
  claim bookings.has_same_origin(old bookings)
  claim every key: Text {
    is_same_or_excused(vendor_id, (old bookings).row(key), bookings.row(key))
  }

  original = copy bookings
  var excused = 0
  for id in ids {
    invariant every key: Text {
      is_same_or_excused(vendor_id, original.row(key), bookings.row(key))
    }

    stored = original.get(id) else panic("the id is from the diary")
    if stored.owner != vendor_id { panic("the diary is this vendor's") }
    entry = access.entry(viewer, id, stored) else panic("the office sees every booking")
    var booking = copy entry.booking
    if booking.attendance is not :unrecorded { continue }
    booking.record(:excused)
    if releases_pitches { booking.is_released = true }
    bookings.put(id, Private(stored.owner, booking))
    excused += 1
  }

  excused
}

spec fn is_same_or_excused(vendor_id: Str, was: Private<Booking>?, now: Private<Booking>?) -> Bool {
  (some(old_row), some(new_row)) = (was, now) else return was is none and now is none
  (from, to) = (booking_rules.inside(old_row), booking_rules.inside(new_row))
  has_moved =
    old_row.owner != new_row.owner or from.pitch_id != to.pitch_id or from.shift != to.shift
  identical(old_row, new_row)
    or (not has_moved
      and old_row.owner == vendor_id
      and from.attendance is :unrecorded
      and to.attendance is :excused
      and to.request == from.request
      and not from.is_released)
}
