// Time away excuses many shifts at once, as for a stay in hospital.
import calls { CallError, Seen }
import time { Date }
import server/backend { Staff, Tx }
import server/private_rows { Private }
import ../share/shifts {
  Shift, Today, Weekly, days_after, first_shift_number, last_shift_number, short_dates,
}
import ./access
import ./access { Viewer }
import ./away { TimeAway }
import ./away_notice
import ./away_notice { Paragraph }
import ./booking { Booking, Bookings }
import ./booking_rules
import ./state { State }

pub data AwayRow {
  key id: Text,
  first_day: Date,
  last_day: Date,
  releases_pitches: Bool,
  leaves_out: List<Weekly>,  // the usual shifts that the vendor has added since
}

// A vendor's times away that aren't over, in order.
pub fn rows(db: State, viewer: Viewer, today: Today, vendor_id: Str) -> List<AwayRow> {
  week = access.usual_week(db, viewer, vendor_id).map(((_, usual)) => usual)
  access.times_away(db, viewer, vendor_id)
    .filter(((_, away)) => away.last_day >= today.date)
    .map(((id, away)) => AwayRow {
      id,
      first_day: away.first_day,
      last_day: away.last_day,
      releases_pitches: away.releases_pitches,
      leaves_out: week.filter(usual => usual.not_covered_by.has(id)).map(usual => usual.weekly),
    })
    .sorted_by(row => row.first_day)
}

pub data Outcome { excused: Int, notice: List<Paragraph> }

// Excuses the vendor's shifts on these days. It leaves alone any that has been recorded, so it
// can't undo a colleague's mark. `listed` has the ids of the usual shifts that the office was
// shown, since this covers those too.
export mutation excuse(
  _: Staff,
  edit db: State,
  edit tx: Tx,
  vendor_id: Text,
  first_day: Date,
  last_day: Date,
  releases_pitches: Bool,
  // allow(unchecked-edit): a page that sends no list has shown none, and that is still checked.
  listed: Seen<List<Text>> = Seen.of(List<Text>()),
) -> Outcome {
  (author, today) = (access.author(db, tx), db.today(tx.now))
  vendor = access.vendor_to_manage(db, author, vendor_id)
  if last_day < first_day {
    fail calls.invalid("The last day can't be before the first.", field: "last_day")
  }

  for (_, other) in access.times_away(db, author, vendor_id) {
    if other.first_day <= last_day and first_day <= other.last_day {
      days = short_dates(other.first_day, other.last_day, today.date)
      fail calls.invalid("That overlaps the time away that {vendor.name} was given for {days}.")
    }
  }

  usual_ids = access.usual_week(db, author, vendor_id).map(((id, _)) => id)
  listed.check_unchanged(
    usual_ids,
    message: "Their usual shifts have changed. Check the list, and try again.",
  )

  (away_id, away) = (tx.new_id(), TimeAway { first_day, last_day, releases_pitches })
  db.times_away.insert(away_id, Private(vendor_id, away))

  (from, through) = (first_shift_number(first_day), last_shift_number(last_day))
  booked = access.diary(db, author, vendor_id, from: from, through: through)
  ids = booked.map(entry => entry.id)
  excused = excuse_each(edit db.bookings, author, vendor_id, ids, away_id, releases_pitches)

  // This comes after the excusing, which can make them a pitch's regular.
  notice = away_notice.paragraphs(db, author, today, vendor_id, away, booked)
  if excused == 0 and usual_ids.is_empty() { fail nothing_to_excuse(notice, not booked.is_empty()) }
  Outcome { excused, notice }
}

// This is for a vendor with no usual shifts, whose notice lists no dates. If they have no booking
// on those days either, the refusal says enough.
fn nothing_to_excuse(notice: [Paragraph], has_bookings: Bool) -> CallError {
  refusal = "They have no unrecorded shifts on those days."
  if notice.is_empty() or not has_bookings { return calls.invalid(refusal) }
  calls.invalid("{refusal} {notice.map(paragraph => paragraph.text).join("\n")}")
}

fn excuse_each(
  edit bookings: Bookings,
  viewer: Viewer,
  vendor_id: Str,
  ids: [Text],
  away_id: Str,
  releases_pitches: Bool,
) -> Int {
  // The proofs of `State.rules` rest on these.
  claim bookings.has_same_origin(old bookings)
  claim every key: Text {
    is_same_or_excused(vendor_id, (old bookings).row(key), bookings.row(key))
  }

  spec before = bookings
  var excused = 0
  for id in ids {
    invariant every key: Text {
      is_same_or_excused(vendor_id, before.row(key), bookings.row(key))
    }

    var booking = from_diary(bookings, viewer, vendor_id, id)
    if booking.attendance is not :unrecorded { continue }
    booking.excuse_for(away_id, releases_pitches)
    bookings.put(id, Private(vendor_id, booking))
    excused += 1
  }

  excused
}

// Opens a booking whose id came from this vendor's diary.
fn from_diary(bookings: Bookings, office: Viewer, vendor_id: Str, id: Str) -> Booking {
  stored = bookings.get(id) else panic("the id is from the diary")
  if stored.owner != vendor_id { panic("the diary is this vendor's") }
  access.look_inside(office, stored) else panic("the office sees every booking")
}

spec fn is_same_or_excused(vendor_id: Str, was: Private<Booking>?, now: Private<Booking>?) -> Bool {
  (some(old_row), some(new_row)) = (was, now) else return was is none and now is none
  (from, to) = (booking_rules.inside(old_row), booking_rules.inside(new_row))
  has_moved =
    old_row.owner != new_row.owner or from.pitch_id != to.pitch_id or from.shift != to.shift
  identical(old_row, new_row)
    or (not has_moved
      and old_row.owner == vendor_id
      and from.attendance is :unrecorded
      and to.attendance is :excused
      and to.request == from.request
      and not from.is_released)
}

// Ends time away early. Returns the shifts that stay excused, since a stand-in has their pitch.
export mutation end(
  _: Staff,
  edit db: State,
  edit tx: Tx,
  away_id: Text,
  back_on: Date,
) -> List<Shift> {
  (author, today) = (access.author(db, tx), db.today(tx.now))
  (vendor_id, away) = access.time_away_to_manage(db, author, away_id)
  if not (today.date <= back_on <= away.last_day) {
    fail calls.invalid(
      "Choose a day from today to the last day of the time away.",
      field: "back_on",
    )
  }

  if back_on <= away.first_day {
    db.times_away.remove(away_id)
  } else {
    db.times_away.put(away_id, Private(vendor_id, TimeAway {
      ..away,
      last_day: days_after(back_on, -1),
    }))
  }

  ids = access.diary(db, author, vendor_id, from: first_shift_number(back_on))
    .filter(
      entry => entry.booking.excused_by == away_id and not today.has_started(entry.booking.shift)
    )
    .map(entry => entry.id)
  give_back_each(edit db.bookings, author, vendor_id, ids)
}

// Returns the shifts that can't be given back.
fn give_back_each(
  edit bookings: Bookings,
  viewer: Viewer,
  vendor_id: Str,
  ids: [Text],
) -> List<Shift> {
  // The proofs of `State.rules` rest on these.
  claim bookings.has_same_origin(old bookings)
  claim every key: Text {
    is_same_or_given_back(vendor_id, old bookings, bookings, key)
  }

  spec before = bookings
  var stood_in = List<Shift>()
  for id in ids {
    invariant every key: Text { is_same_or_given_back(vendor_id, before, bookings, key) }

    var booking = from_diary(bookings, viewer, vendor_id, id)
    place = (booking.pitch_id, booking.shift.number())
    holders = bookings.count_by(it => it.holder, place)
    if booking.is_released and holders > 0 {
      stood_in.push(booking.shift)
    } else {
      booking.record(:unrecorded)
      spec was = bookings
      bookings.put(id, Private(vendor_id, booking))
      prove every other: Booking {
        not booking_rules.has_one_holder(was, other)
          or booking_rules.has_one_holder(bookings, other)
      }

      prove is_same_or_given_back(vendor_id, before, bookings, id)
    }
  }

  stood_in
}

spec fn is_same_or_given_back(
  vendor_id: Str,
  before: Bookings,
  after: Bookings,
  key: Text,
) -> Bool {
  (was, now) = (before.row(key), after.row(key))
  (some(old_row), some(new_row)) = (was, now) else return was is none and now is none
  (from, to) = (booking_rules.inside(old_row), booking_rules.inside(new_row))
  identical(old_row, new_row)
    or (old_row.owner == vendor_id
      and new_row.owner == vendor_id
      and (to.pitch_id, to.shift, to.request) == (from.pitch_id, from.shift, from.request)
      and to.attendance is :unrecorded
      and (not from.is_released or booking_rules.has_one_holder(after, to)))
}
