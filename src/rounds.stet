// When usual shifts are booked. Each pitch that has any gets a *round* at midnight, in which
// usual_booking.stet tries their dates.
import tasks
import time { Date }
import server/backend { Tx }
import server/jobs
import server/rules
import ./state { State, database }
import ./usual_booking

// Runs each pitch's round at midnight, or at the start if that was missed, until the server stops.
pub fn run_rounds() {
  jobs.when_due(database, db => db.rounds.times(it => it.due), run_round)
}

// Pitches can go in any order, since a vendor's usual shifts never clash with each other.
fn run_round(edit db: State, edit tx: Tx, pitch_id: Str) {
  if tx.user_id != "" or db.vendor_id_of("") is not none { panic("a round is made for nobody") }

  ids = db.usual_shifts.all_with_key(it => it.pitch, pitch_id).keys()
  if ids.is_empty() { return db.rounds.remove(pitch_id) }

  usual_booking.book_dates(edit db, edit tx, pitch_id, ids)
  set_next_round(edit db, tx.now, pitch_id)
}

pub fn set_next_round(edit db: State, now: Moment, pitch_id: Str) {
  db.rounds.put(pitch_id, db.next_midnight(now))
  db.round_days.put(db.today(now).date, ())
}

// Moves the rounds to midnight in a new time zone. If that has opened a new day, they're due now.
pub fn move_rounds(edit db: State, now: Moment, old_date: Date) {
  due = if db.today(now).date > old_date { now } else { db.next_midnight(now) }
  for (pitch_id, was_due) in db.rounds.all().to_list() {
    if was_due > now { db.rounds.put(pitch_id, due) }
  }
}

// ## After a wrong clock
//
// A round that was set by a clock that was ahead is stranded, since it wouldn't be due until that
// date came. Its time can't say whether a real midnight has gone by meanwhile, so `round_days`
// keeps the days that have had a round. Without that, bringing it back would either miss a night's
// bookings, or try dates in the middle of a day that has already had its round.

// A job can't look out for stranded rounds, since its own next time would be set by the same clock.
pub fn watch_the_clock() {
  loop {
    if not stranded_rounds(database.state(), Clock.now()).is_empty() {
      database.change(rules.no_caller(), (db, tx) => bring_rounds_back(edit db, tx.now))
    }

    if tasks.sleep(1s) is not :woke { return }
  }
}

// The pitches whose rounds are set for later than the next midnight.
fn stranded_rounds(db: State, now: Moment) -> List<Text> {
  db.rounds.all_by(it => it.due.index).after(db.next_midnight(now)).keys()
}

// They're due at the next midnight, or at once if one has gone by with no round.
fn bring_rounds_back(edit db: State, now: Moment) {
  today = db.today(now).date

  // Only the wrong clock has been through the later days, and each still needs its real round.
  for day in db.round_days.all().after(today).keys() { db.round_days.remove(day) }
  latest = db.round_days.all().reversed().limit(1).keys().first() else today
  due = if latest < today { now } else { db.next_midnight(now) }
  for pitch_id in stranded_rounds(db, now) { db.rounds.put(pitch_id, due) }
}
