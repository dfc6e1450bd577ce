// Booking the dates of usual shifts.
import time { Date }
import server/backend { Tx }
import server/jobs
import server/private_rows { Private }
import ../share/shifts { Shift, Today, days_after, weekday_of }
import ./access
import ./away { TimeAway }
import ./booking { Booking }
import ./bookings
import ./ledger
import ./state { State, database }
import ./usual_shift { UsualShift }

pub type Pause = vendor_left | pitch_closed | nothing_counts

// Returns why a vendor's usual shifts on this pitch are paused, or none if they aren't.
pub fn pause(db: State, today: Today, vendor_id: Str, pitch_id: Str) -> Pause? {
  if db.vendors.get(vendor_id)?.has_left == true { return :vendor_left }
  if db.pitches.get(pitch_id)?.is_closed == true { return :pitch_closed }
  if ledger.tally(db, pitch_id, vendor_id, today) is some(own) and own.shifts > 0 { return none }
  :nothing_counts
}

// A usual shift's dates that haven't started or been tried, up to `reach` days ahead.
pub fn untried(db: State, today: Today, id: Str, usual: UsualShift, reach: Int) -> List<Shift> {
  today.date.through(days_after(today.date, reach))
    .filter(date => weekday_of(date) == usual.weekly.weekday)
    .map(date => Shift { date, half: usual.weekly.half })
    .filter(shift => not today.has_started(shift) and not db.usual_tries.has((id, shift.date)))
}

// Runs each pitch's round at midnight, or at the start if that was missed, until the server stops.
pub fn run_rounds() {
  jobs.when_due(database, db => db.rounds.times(it => it.due), run_round)
}

// Pitches can go in any order, since a vendor's usual shifts never clash with each other.
fn run_round(edit db: State, edit tx: Tx, pitch_id: Str) {
  ids = db.usual_shifts.all_with_key(it => it.pitch, pitch_id).keys()
  if ids.is_empty() { return db.rounds.remove(pitch_id) }

  book_dates(edit db, edit tx, pitch_id, ids)
  db.rounds.put(pitch_id, db.next_midnight(tx.now))

  // A try is kept for a while after its date, since a change of time zone can bring that back.
  last_week = days_after(db.today(tx.now).date, -7)
  for id in ids {
    for key in db.usual_tries.all().under(id).before((id, last_week)).keys() {
      db.usual_tries.remove(key)
    }
  }
}

// Moves the rounds to midnight in a new time zone. If that has opened a new day, they're due now.
pub fn move_rounds(edit db: State, now: Moment, old_date: Date) {
  due = if db.today(now).date > old_date { now } else { db.next_midnight(now) }
  for (pitch_id, was_due) in db.rounds.all().to_list() {
    if was_due > now { db.rounds.put(pitch_id, due) }
  }
}

// Tries the dates of these usual shifts, which are all on one pitch. The regular's go first, and
// then the oldest.
pub fn book_dates(edit db: State, edit tx: Tx, pitch_id: Str, ids: [Text]) {
  today = db.today(tx.now)

  // A shift that hasn't started doesn't count, so nothing that's booked here changes the regular.
  regular_id = ledger.regular_of(db, pitch_id, today)
  in_turn =
    db.usual_shifts.get_all(ids).sorted_by(((id, stored)) => (regular_id != stored.owner, id))
  for (id, stored) in in_turn {
    (vendor_id, vendor) = (stored.owner, access.as_vendor(stored.owner))
    usual = access.look_inside(vendor, stored) else panic("a vendor sees their own rows")
    if pause(db, today, vendor_id, pitch_id) is not none { continue }

    covering = access.times_away(db, vendor, vendor_id)
      .filter(((away_id, _)) => not usual.not_covered_by.has(away_id))
    for shift in untried(db, today, id, usual, db.periods.reach(regular_id == vendor_id)) {
      if bookings.can_book(db, vendor, tx.now, pitch_id, shift, vendor_id) {
        db.bookings.insert(tx.new_id(), Private(vendor_id, new_booking(pitch_id, shift, covering)))
      }

      is_theirs = access.has_booked(db, vendor, vendor_id, pitch_id, shift)
      db.usual_tries.put((id, shift.date), if is_theirs { :booked } else { :refused })
    }
  }
}

fn new_booking(pitch_id: Str, shift: Shift, covering: [(Text, TimeAway)]) -> Booking {
  var booking = Booking { pitch_id, shift }
  on_that_day = covering.first_where(((_, away)) => away.first_day <= shift.date <= away.last_day)
  if on_that_day is some((away_id, away)) { booking.excuse_for(away_id, away.releases_pitches) }
  booking
}
