// Booking the dates of usual shifts.
import time { Date }
import server/backend { Tx }
import server/private_rows { Private }
import ../share/shifts { Shift, Today, days_after, weekday_of }
import ./access
import ./booking { Booking }
import ./bookings
import ./ledger
import ./state { State }
import ./usual_shift { UsualShift }

pub type Pause = vendor_left | pitch_closed | nothing_counts

// Returns why a vendor's usual shifts on this pitch are paused, or none if they aren't.
pub fn pause(db: State, today: Today, vendor_id: Str, pitch_id: Str) -> Pause? {
  if db.vendors.get(vendor_id)?.has_left == true { return :vendor_left }
  if db.pitches.get(pitch_id)?.is_closed == true { return :pitch_closed }
  if ledger.tally(db, pitch_id, vendor_id, today) is some(own) and own.shifts > 0 { return none }
  :nothing_counts
}

// A usual shift's dates that haven't started or been tried, up to `reach` days ahead.
pub fn untried(db: State, today: Today, id: Str, usual: UsualShift, reach: Int) -> List<Shift> {
  today.date.through(days_after(today.date, reach))
    .filter(date => weekday_of(date) == usual.weekly.weekday)
    .map(date => Shift { date, half: usual.weekly.half })
    .filter(shift => not today.has_started(shift) and not db.usual_tries.has((id, shift.date)))
}

// Tries the dates of these usual shifts, which are all on one pitch.
pub fn book_dates(edit db: State, edit tx: Tx, pitch_id: Str, ids: [Text]) {
  today = db.today(tx.now)

  // A shift that hasn't started doesn't count, so nothing that's booked here changes the regular.
  regular_id = ledger.regular_of(db, pitch_id, today)
  for id in ids {
    stored = db.usual_shifts.get(id) else panic("only a saved usual shift is tried")
    (vendor_id, vendor) = (stored.owner, access.as_vendor(stored.owner))
    usual = access.look_inside(vendor, stored) else panic("a vendor sees their own rows")
    if pause(db, today, vendor_id, pitch_id) is not none { continue }

    for shift in untried(db, today, id, usual, db.periods.reach(regular_id == vendor_id)) {
      if bookings.can_book(db, vendor, tx.now, pitch_id, shift, vendor_id) {
        db.bookings.insert(tx.new_id(), Private(vendor_id, Booking { pitch_id, shift }))
      }

      is_theirs = access.has_booked(db, vendor, vendor_id, pitch_id, shift)
      db.usual_tries.put((id, shift.date), if is_theirs { :booked } else { :refused })
    }
  }
}
