// A vendor's usual shifts. They keep their own, and the office anyone's.
import calls
import fields
import time { Date }
import server/backend { Tx, User }
import server/private_rows { Private }
import ../share/shifts { Half, Shift, Today, Weekday, Weekly }
import ./access
import ./access { Viewer }
import ./rounds
import ./state { State }
import ./usual_booking
import ./usual_booking { Pause }
import ./usual_shift { Try, UsualShift }
import ./ledger
import ./booking_rules

pub data UsualRow {
  key id: Text,
  weekly: Weekly,
  pitch_name: Text,
  pause: Pause?,
  is_waiting: Bool,      // It has dates to try at midnight, as when a pause has just ended.
  unbooked: List<Date>,  // the coming dates that were tried, but couldn't be booked
}

pub UsualRow is fields.Fields

pub fn rows(db: State, viewer: Viewer, today: Today, vendor_id: Str) -> List<UsualRow> {
  access.usual_week(db, viewer, vendor_id).map(((id, usual)) => {
    UsualShift { pitch_id, weekly, .. } = usual
    pause = usual_booking.pause(db, today, vendor_id, pitch_id)
    reach = db.periods.reach(ledger.regular_of(db, pitch_id, today) == vendor_id)

    // Unlike time away's notice, this leaves out the dates that someone chose to cancel.
    unbooked =
      missing_dates(db, viewer, today, vendor_id, id, usual, (_, outcome) => outcome is :refused)

    UsualRow {
      id,
      weekly,
      pitch_name: access.pitch(db, pitch_id).name,
      pause,
      is_waiting: pause is none
        and not usual_booking.untried(db, today, id, usual, reach).is_empty(),
      unbooked,
    }
  })
}

// The coming dates of a usual shift that were tried, but that its vendor doesn't have. Each was
// either refused, or booked and then canceled, and nothing will try it again.
pub fn missing_dates(
  db: State,
  viewer: Viewer,
  today: Today,
  vendor_id: Str,
  usual_id: Str,
  usual: UsualShift,
  is_wanted: fn(Date, Try) -> Bool,
) -> List<Date> {
  tries = db.usual_tries.all().under(usual_id).from((usual_id, today.date)).to_list()
  wanted = tries.filter(((key, outcome)) => is_wanted(key.1, outcome)).map(((key, _)) => key.1)
  wanted.filter(date => {
    shift = Shift { date, half: usual.weekly.half }
    not today.has_started(shift)
      and not access.has_booked(db, viewer, vendor_id, usual.pitch_id, shift)
  })
}

export mutation add(
  _: User,
  edit db: State,
  edit tx: Tx,
  vendor_id: Text,
  pitch_id: Text,
  weekdays: List<Weekday>,
  half: Half,
) {
  author = access.author(db, tx)
  vendor = access.vendor(db, author, vendor_id)
  _ = access.pitch(db, pitch_id)
  if weekdays.is_empty() {
    fail calls.invalid("Choose at least one day.", field: "weekdays")
  }

  not_covered_by: List<Text> = if author.is_office_for(vendor_id) {
    []
  } else {
    db.times_away.all_with_key(it => it.vendor, vendor_id).keys()
  }

  // The proofs of `State.rules` rest on this, and on the invariants below.
  prove author.is_office_for(vendor_id) or every id: Text {
    db.times_away.row(id)?.owner != vendor_id or not_covered_by.has(id)
  }

  spec before = db.usual_shifts
  var ids = List<Text>()
  for weekday in Weekday.all.filter(it => weekdays.has(it)) {
    invariant db.usual_shifts.has_same_origin(before)
    invariant every key: Text {
      if ids.has(key) {
        before.row(key) is none
          and db.usual_shifts.row(key) is some(added)
          and added.owner == vendor_id
          and booking_rules.inside(added).not_covered_by == not_covered_by
      } else {
        identical(db.usual_shifts.row(key), before.row(key))
      }
    }

    weekly = Weekly { weekday, half }
    if db.usual_shifts.count_by(it => it.week, (vendor_id, weekly.number())) > 0 {
      fail calls.invalid("{vendor.name} already has a usual shift on {weekly.text()}.")
    }

    id = tx.new_id()
    db.usual_shifts.insert(id, Private(vendor_id, UsualShift { pitch_id, weekly, not_covered_by }))
    ids.push(id)
  }

  usual_booking.book_dates(edit db, edit tx, pitch_id, ids)
  if not db.rounds.has(pitch_id) { rounds.set_next_round(edit db, tx.now, pitch_id) }
}

// A usual shift is never edited, so its id says exactly what the person chose to remove.
export mutation remove(_: User, edit db: State, edit tx: Tx, usual_id: Text) {
  access.check_usual_shift(db, access.author(db, tx), usual_id)
  db.usual_shifts.remove(usual_id)
  _ = db.usual_tries.remove_range(:under(usual_id))
}
