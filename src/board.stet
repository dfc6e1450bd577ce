// Which pitches a vendor can book. Another vendor's booking only ever shows as `:taken`, whatever
// has been recorded for it, and a shift that's over doesn't show even that.
import calls
import time { Date }
import server/backend { Now, User }
import ../share/shifts { Half, Shift, Today, days_after }
import ./access
import ./access { Viewer }
import ./ledger
import ./pitches
import ./pitches { PitchDetails }
import ./progress
import ./progress { Progress }
import ./state { State }

pub type Slot =
  | open
  | first_pick  // It's open, but so far only to this vendor, as the regular.
  | mine(booking_id: Text, may_cancel: Bool)
  | away  // They booked it, and have missed it or been excused.
  | taken
  | busy  // It's open, but they're booked on another pitch.
  | opens(Date)
  | over

pub data Offer { shift: Shift, slot: Slot }

// One pitch's morning and afternoon.
pub data PitchDay { key id: Text, details: PitchDetails, is_regular: Bool, offers: List<Offer> }

// A day to choose, and how many of its shifts this vendor could book.
pub data DayChoice { date: Date, open_count: Int }

pub data Board {
  vendor_id: Text,
  today: Date,
  date: Date,
  days: List<DayChoice>,
  pitches: List<PitchDay>,
}

// Shows `date`, or today if that isn't a day that anyone can book.
export query of_day(user: User, db: State, now: Now, date: Date?) -> Board {
  shopper = Shopper(db, access.viewer(db, user), now)
  dates = db.periods.bookable_dates(shopper.today.date)
  chosen = dates.first_where(it => it == date) else shopper.today.date

  // Their own pitches come first.
  in_use = pitches.by_name(db).filter(((_, pitch)) => not pitch.is_closed)
  var listed = in_use.map(((id, pitch)) => {
    is_regular = shopper.is_regular(db, id)
    PitchDay {
      id,
      details: PitchDetails(pitch),
      is_regular,
      offers: shopper.offers(db, id, is_regular, chosen),
    }
  })

  listed.sort_by(pitch => not pitch.is_regular)

  days = dates.map(it => DayChoice { date: it, open_count: shopper.count_open(db, listed, it) })
  Board {
    vendor_id: shopper.vendor_id,
    today: shopper.today.date,
    date: chosen,
    days,
    pitches: listed,
  }
}

pub data DayOffers { date: Date, offers: List<Offer> }

pub data PitchBoard {
  vendor_id: Text,
  details: PitchDetails,
  progress: Progress,
  days: List<DayOffers>,
}

export query of_pitch(user: User, db: State, now: Now, pitch_id: Text) -> PitchBoard {
  shopper = Shopper(db, access.viewer(db, user), now)
  saved = access.pitch(db, pitch_id)
  if saved.is_closed { fail calls.not_found("{saved.name} is closed.") }

  own = progress.on_pitch(db, shopper.viewer, shopper.today, shopper.vendor_id, pitch_id)
  is_regular = own.standing.is_regular()
  PitchBoard {
    vendor_id: shopper.vendor_id,
    details: PitchDetails(saved),
    progress: own,
    days: db.periods.bookable_dates(shopper.today.date)
      .map(date => DayOffers { date, offers: shopper.offers(db, pitch_id, is_regular, date) }),
  }
}

pub data PitchChoice { id: Text, name: Text }

// The pitches to choose from for a usual shift.
export query open_pitches(user: User, db: State) -> List<PitchChoice> {
  access.check_is_let_in(access.viewer(db, user))
  in_use = pitches.by_name(db).filter(((_, pitch)) => not pitch.is_closed)
  in_use.map(((id, pitch)) => PitchChoice { id, name: pitch.name })
}

// A vendor who is looking for a shift.
type Shopper { viewer: Viewer, vendor_id: Text, today: Today }

fn Shopper.new(db: State, take viewer: Viewer, now: Moment) -> Shopper {
  Shopper { vendor_id: access.selling_vendor_id(db, viewer), viewer, today: db.today(now) }
}

fn Shopper.is_regular(self, db: State, pitch_id: Str) -> Bool {
  ledger.regular_of(db, pitch_id, @today) == @vendor_id
}

fn Shopper.count_open(self, db: State, listed: [PitchDay], date: Date) -> Int {
  listed.sum(pitch => {
    @offers(db, pitch.id, pitch.is_regular, date).count(offer => offer.slot is :open | :first_pick)
  })
}

fn Shopper.offers(self, db: State, pitch_id: Str, is_regular: Bool, date: Date) -> List<Offer> {
  Half.all.map(half => {
    shift = Shift { date, half }
    Offer { shift, slot: @slot(db, pitch_id, is_regular, shift) }
  })
}

fn Shopper.slot(self, db: State, pitch_id: Str, is_regular: Bool, shift: Shift) -> Slot {
  if @today.has_ended(shift) { return :over }

  own = access.booking_at(db, @viewer, @vendor_id, shift)
  if own is some(entry) and entry.booking.pitch_id == pitch_id {
    if entry.booking.attendance is :missed | :excused { return :away }
    return :mine(entry.id, access.cancel_refusal(@viewer, entry, @today) is none)
  }

  if ledger.is_taken(db, pitch_id, shift) { return :taken }

  (days, reach) = (@today.days_until(shift), db.periods.reach(is_regular))
  if days > reach { return :opens(days_after(shift.date, -reach)) }
  if own is not none { return :busy }
  if days > db.periods.open_days { :first_pick } else { :open }
}
