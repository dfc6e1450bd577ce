// Booking the dates of usual shifts. rounds.stet decides when that happens each night.
import time { Date }
import server/backend { Tx }
import server/private_rows { Private }
import ../share/shifts { Shift, Today, days_after, weekday_of }
import ./access
import ./access { Viewer }
import ./booking { Booking, Bookings }
import ./away_rules
import ./booking_rules
import ./bookings
import ./ledger
import ./state { State }
import ./usual_shift { UsualShift, UsualTries }

pub type Pause = vendor_left | pitch_closed | nothing_counts

// Returns why a vendor's usual shifts on this pitch are paused, or none if they aren't.
pub fn pause(db: State, today: Today, vendor_id: Str, pitch_id: Str) -> Pause? {
  if db.vendors.get(vendor_id)?.has_left == true { return :vendor_left }
  if db.pitches.get(pitch_id)?.is_closed == true { return :pitch_closed }
  if ledger.tally(db, pitch_id, vendor_id, today) is some(own) and own.shifts > 0 { return none }
  :nothing_counts
}

// A usual shift's dates that haven't started or been tried, up to `reach` days ahead.
pub fn untried(db: State, today: Today, id: Str, usual: UsualShift, reach: Int) -> List<Shift> {
  require reach >= 0
  claim every shift in result {
    shift.weekly() == usual.weekly
      and db.usual_tries.row((id, shift.date)) is none
      and not today.has_started(shift)
      and today.days_until(shift) <= reach
  }

  today.date.through(days_after(today.date, reach))
    .filter(date => weekday_of(date) == usual.weekly.weekday)
    .map(date => Shift { date, half: usual.weekly.half })
    .filter(shift => not today.has_started(shift) and not db.usual_tries.has((id, shift.date)))
}

// Tries the dates of these usual shifts, which are all on one pitch. The regular's go first, and
// then the oldest.
pub fn book_dates(edit db: State, edit tx: Tx, pitch_id: Str, ids: [Text]) {
  // The proofs of `State.rules` rest on these.
  spec local = (old db).today(old tx.now)
  spec regular = ledger.regular_of(old db, pitch_id, local)
  claim only_adds_usual_bookings(old db, db, local, pitch_id, regular, ids)
  claim keeps_tries(old db.usual_tries, db.usual_tries)
  claim only_books_first_tries(old db, db)
  claim tx.now == old tx.now and tx.role == old tx.role and tx.user_id == old tx.user_id

  spec before = db
  today = db.today(tx.now)

  // A shift that hasn't started doesn't count, so nothing that's booked here changes the regular.
  regular_id = ledger.regular_of(db, pitch_id, today)
  in_turn =
    db.usual_shifts.get_all(ids).sorted_by(((id, stored)) => (regular_id != stored.owner, id))
  for (id, stored) in in_turn {
    (vendor_id, vendor) = (stored.owner, access.as_vendor(stored.owner))
    usual = access.look_inside(vendor, stored) else panic("a vendor sees their own rows")
    if usual.pitch_id != pitch_id { panic("they're all on one pitch") }
    if pause(db, today, vendor_id, pitch_id) is not none { continue }

    due = untried(db, today, id, usual, db.periods.reach(regular_id == vendor_id))
    for shift in due {
      invariant only_adds_usual_bookings(before, db, today, pitch_id, regular_id, ids)
      invariant keeps_tries(before.usual_tries, db.usual_tries)
      invariant only_books_first_tries(before, db)

      if bookings.can_book(db, vendor, tx.now, pitch_id, shift, vendor_id) {
        made = new_booking(db, vendor, vendor_id, usual, shift)
        prove ids.has(id) and identical(before.usual_shifts.row(id), some(stored))
        prove is_date_of_any(before, made, ids)
        prove today.days_until(shift) <= before.periods.reach(regular_id == vendor_id)
        prove could_book_by_hand(before, today, regular_id, made)
        insert_in_free_shift(edit db.bookings, tx.new_id(), made)
      }

      is_theirs = access.has_booked(db, vendor, vendor_id, pitch_id, shift)
      db.usual_tries.put((id, shift.date), if is_theirs { :booked } else { :refused })
    }
  }
}

// Even a booking that starts out released needs a free pitch, as one by hand would.
fn insert_in_free_shift(edit saved: Bookings, id: Text, made: Private<Booking>) {
  spec booking = booking_rules.inside(made)
  spec number = booking.shift.number()
  proved require saved.rows_with(it => it.holder, (booking.pitch_id, number)).size() == 0
  proved require saved.rows_with(it => it.diary, (made.owner, number)).size() == 0

  claim (old saved).row(id) is none and identical(saved.row(id), some(made))
  claim saved.differs_only_at(old saved, id) and saved.has_same_origin(old saved)
  claim booking_rules.has_one_holder(saved, booking) and booking_rules.is_in_diary_once(saved, made)
  claim every other: Booking {
    not booking_rules.has_one_holder(old saved, other) or booking_rules.has_one_holder(saved, other)
  }

  claim every other: Private<Booking> {
    not booking_rules.is_in_diary_once(old saved, other)
      or booking_rules.is_in_diary_once(saved, other)
  }

  saved.insert(id, made)
}

// It's excused if it falls within time away that covers the usual shift.
fn new_booking(
  db: State,
  vendor: Viewer,
  vendor_id: Str,
  usual: UsualShift,
  shift: Shift,
) -> Private<Booking> {
  spec made = booking_rules.inside(result)
  claim result.owner == vendor_id
    and made.pitch_id == usual.pitch_id
    and identical(made.shift, shift)
  claim made.request is none
  claim made.attendance is :unrecorded or away_rules.covers(db.times_away, vendor_id, usual, made)

  var booking = Booking { pitch_id: usual.pitch_id, shift }
  covering = access.times_away(db, vendor, vendor_id).first_where(((id, away)) => {
    away.first_day <= shift.date <= away.last_day and not usual.not_covered_by.has(id)
  })

  if covering is some((away_id, away)) { booking.excuse_for(away_id, away.releases_pitches) }
  Private(vendor_id, booking)
}

// Whether all that has changed is that dates of these usual shifts have been tried and booked.
spec fn only_adds_usual_bookings(
  before: State,
  after: State,
  today: Today,
  pitch_id: Str,
  regular_id: Text?,
  ids: [Text],
) -> Bool {
  identical(after, State { ..before, bookings: after.bookings, usual_tries: after.usual_tries })
    and after.bookings.has_same_origin(before.bookings)
    and every key: Text {
      identical(before.bookings.row(key), after.bookings.row(key))
        or (before.bookings.row(key) is none
          and after.bookings.row(key) is some(made)
          and is_date_of_any(before, made, ids)
          and booking_rules.inside(made).pitch_id == pitch_id
          and could_book_by_hand(before, today, regular_id, made)
          and booking_rules.has_one_holder(after.bookings, booking_rules.inside(made))
          and booking_rules.is_in_diary_once(after.bookings, made))
    }
}

spec fn keeps_tries(before: UsualTries, after: UsualTries) -> Bool {
  after.has_same_origin(before) and every key: (Text, Date) {
    before.row(key) is none or identical(after.row(key), before.row(key))
  }
}

spec fn only_books_first_tries(before: State, after: State) -> Bool {
  every key: Text {
    if before.bookings.row(key) is none and after.bookings.row(key) is some(made) {
      any id: Text {
        before.usual_shifts.row(id) is some(usual)
          and is_date_of(before, made, usual)
          and before.usual_tries.row((id, booking_rules.inside(made).shift.date)) is none
          and after.usual_tries.row((id, booking_rules.inside(made).shift.date)) is not none
      }
    }
  }
}

spec fn is_date_of_any(db: State, made: Private<Booking>, ids: [Text]) -> Bool {
  any id: Text {
    ids.has(id) and db.usual_shifts.row(id) is some(usual) and is_date_of(db, made, usual)
  }
}

spec fn is_date_of(db: State, made: Private<Booking>, stored: Private<UsualShift>) -> Bool {
  (booking, usual) = (booking_rules.inside(made), booking_rules.inside(stored))
  made.owner == stored.owner
    and booking.pitch_id == usual.pitch_id
    and booking.shift.weekly() == usual.weekly
    and booking.request is none
    and (booking.attendance is :unrecorded
      or away_rules.covers(db.times_away, made.owner, usual, booking))
}

spec fn could_book_by_hand(
  db: State,
  today: Today,
  regular_id: Text?,
  made: Private<Booking>,
) -> Bool {
  booking = booking_rules.inside(made)
  not today.has_started(booking.shift)
    and today.days_until(booking.shift) <= db.periods.reach(regular_id == made.owner)
    and db.pitches.row(booking.pitch_id)?.is_closed == false
    and db.vendors.row(made.owner)?.has_left == false
}
