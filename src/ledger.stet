// What anyone's screen may need to know about other vendors' bookings. It all comes from indexes,
// so nothing here can look inside a booking.
import ../share/shifts { Shift, Today, days_after }
import ../share/standing
import ../share/standing { Tally }
import ./state { State }

pub fn is_taken(db: State, pitch_id: Str, shift: Shift) -> Bool {
  claim result == (db.bookings.rows_with(it => it.holder, (pitch_id, shift.number())).size() > 0)

  db.bookings.count_by(it => it.holder, (pitch_id, shift.number())) > 0
}

pub fn is_booked(db: State, vendor_id: Str, shift: Shift) -> Bool {
  claim result == (db.bookings.rows_with(it => it.diary, (vendor_id, shift.number())).size() > 0)

  db.bookings.count_by(it => it.diary, (vendor_id, shift.number())) > 0
}

// A vendor's tally on a pitch, or none if they've never started there.
pub fn tally(db: State, pitch_id: Str, vendor_id: Str, today: Today) -> Tally? {
  (first, last) = today.recent_shifts(db.periods.recent_days)
  ever = db.bookings.all_by(it => it.own_credit).under((vendor_id, pitch_id))
  starts =
    ever.through((vendor_id, pitch_id, last)).limit(1).map(row => (row.walk_key().2, row.key()))
  started = try starts.first()
  Tally { vendor_id, shifts: count_shifts(db, pitch_id, vendor_id, first, last), started }
}

fn count_shifts(db: State, pitch_id: Str, vendor_id: Str, first: Int, last: Int) -> Size {
  since = db.bookings.all_by(it => it.own_credit).from((vendor_id, pitch_id, first))
  since.through((vendor_id, pitch_id, last)).count()
}

// The tallies of the vendors who have a recent shift on this pitch, and haven't left.
pub fn tallies(db: State, pitch_id: Str, today: Today) -> List<Tally> {
  (first, last) = today.recent_shifts(db.periods.recent_days)
  credits = db.bookings.all_by(it => it.credit).from((pitch_id, first)).through((pitch_id, last))
  var found = List<Tally>()
  for vendor_id in Set.of(credits.map(row => row.read(stored => copy stored.owner))) {
    if db.vendors.get(vendor_id)?.has_left == true { continue }
    found.push(tally(db, pitch_id, vendor_id, today) else panic("a recent shift is a start"))
  }

  found
}

// Returns the id of the pitch's regular.
pub fn regular_of(db: State, pitch_id: Str, today: Today) -> Text? {
  standing.regular(tallies(db, pitch_id, today))?.vendor_id
}

const nights_of_warning = 7

// Whether this vendor is the regular, but with no more shifts worked wouldn't be after one of the
// next few midnights. `current` is the pitch's tallies today.
pub fn is_at_risk(
  db: State,
  pitch_id: Str,
  vendor_id: Str,
  today: Today,
  current: [Tally],
) -> Bool {
  if standing.regular(current)?.vendor_id != vendor_id { return false }

  (_, latest_started) = today.recent_shifts(db.periods.recent_days)
  for nights in 1..=nights_of_warning {
    midnight = Today { date: days_after(today.date, nights), hour: 0 }
    (first, last) = midnight.recent_shifts(db.periods.recent_days)
    by_then = current.map(it => {
      // Counting a rival's coming shifts would give away that they've been excused.
      through = if it.vendor_id == vendor_id { last } else { latest_started }
      Tally { ..it, shifts: count_shifts(db, pitch_id, it.vendor_id, first, through) }
    })

    if standing.regular(by_then)?.vendor_id != vendor_id { return true }
  }

  false
}
