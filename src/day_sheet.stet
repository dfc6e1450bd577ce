// The office's view of one day: who is on each pitch, and what's still to record.
import time { Date }
import server/backend { Now, Staff }
import ../share/shifts { Half, Shift, Today, days_after, first_shift_number, last_shift_number }
import ./access
import ./access { Viewer }
import ./ledger
import ./pitches
import ./records
import ./records { BookingRow }
import ./state { Pitch, State }

// Whom the office could book for a shift.
pub type Opening = to_anyone | to_regular | to_nobody

pub data SheetShift { shift: Shift, bookings: List<BookingRow>, opening: Opening }
pub data Regular { id: Text, name: Text }
pub data SheetPitch { key id: Text, name: Text, regular: Regular?, shifts: List<SheetShift> }
pub data DayCount { date: Date, booked: Int, to_record: Int }

// The unrecorded shifts from before today.
pub data Backlog { count: Int, oldest: Date }

pub data DaySheet {
  zone: Text,
  today: Date,
  date: Date,
  week: List<DayCount>,
  pitches: List<SheetPitch>,
  backlog: Backlog?,
}

export query of_day(staff: Staff, db: State, now: Now, date: Date?) -> DaySheet {
  (viewer, today) = (access.office(db, staff), db.today(now))
  day = date else today.date
  week = day.monday().through(days_after(day.monday(), 6))
  booked = booked_on(db, viewer, today, day)

  // A closed pitch is only listed on a day that it has a booking.
  shown = pitches.by_name(db)
    .filter(((id, pitch)) => { not pitch.is_closed or booked.any(row => row.pitch_id == id) })

  DaySheet {
    zone: db.zone,
    today: today.date,
    date: day,
    week: week.map(it => count_day(db, today, it)),
    pitches: shown.map(((id, pitch)) => sheet_pitch(db, viewer, today, day, id, pitch, booked)),
    backlog: backlog(db, viewer, today),
  }
}

pub data PitchOnDay { date: Date, pitch: SheetPitch }

// One pitch's row from the sheet of each day that can be booked.
export query of_pitch(staff: Staff, db: State, now: Now, pitch_id: Text) -> List<PitchOnDay> {
  (viewer, today, pitch) = (access.office(db, staff), db.today(now), access.pitch(db, pitch_id))
  db.periods.bookable_dates(today.date).map(date => {
    booked = booked_on(db, viewer, today, date)
    PitchOnDay { date, pitch: sheet_pitch(db, viewer, today, date, pitch_id, pitch, booked) }
  })
}

fn booked_on(db: State, viewer: Viewer, today: Today, date: Date) -> List<BookingRow> {
  (first, last) = (first_shift_number(date), last_shift_number(date))
  records.rows(
    db,
    viewer,
    today,
    db.bookings.all_by(it => it.shift).from(first).through(last).keys(),
  )
}

fn sheet_pitch(
  db: State,
  viewer: Viewer,
  today: Today,
  date: Date,
  id: Str,
  pitch: Pitch,
  booked: [BookingRow],
) -> SheetPitch {
  regular = regular_of(db, viewer, today, id)
  halves = Half.all.map(half => {
    shift = Shift { date, half }
    is_free = not pitch.is_closed and not ledger.is_taken(db, id, shift)
    SheetShift {
      shift,
      bookings: booked.filter(row => row.pitch_id == id and row.shift == shift),
      opening: if is_free { opening(db, today, shift, regular is not none) } else { :to_nobody },
    }
  })

  SheetPitch { id, name: pitch.name, regular, shifts: halves }
}

fn regular_of(db: State, viewer: Viewer, today: Today, pitch_id: Str) -> Regular? {
  id = try ledger.regular_of(db, pitch_id, today)
  Regular { id, name: access.vendor(db, viewer, id).label() }
}

fn opening(db: State, today: Today, shift: Shift, has_regular: Bool) -> Opening {
  days = today.days_until(shift)
  if db.periods.is_too_long_ago(today, shift) or days > db.periods.reach(has_regular) {
    return :to_nobody
  }

  if days > db.periods.open_days { :to_regular } else { :to_anyone }
}

fn count_day(db: State, today: Today, date: Date) -> DayCount {
  (first, last) = (first_shift_number(date), last_shift_number(date))
  (_, latest_started) = today.recent_shifts(1)
  unrecorded =
    db.bookings.all_by(it => it.unrecorded).from(first).through(min(last, latest_started))
  DayCount {
    date,
    booked: db.bookings.all_by(it => it.shift).from(first).through(last).count(),
    to_record: unrecorded.count(),
  }
}

fn backlog(db: State, viewer: Viewer, today: Today) -> Backlog? {
  ids = db.bookings.all_by(it => it.unrecorded).before(first_shift_number(today.date)).keys()
  Backlog {
    count: ids.size,
    oldest: access.booking(db, viewer, try ids.first()).booking.shift.date,
  }
}
