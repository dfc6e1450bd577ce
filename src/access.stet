// Who may see and do what. Queries and mutations get their rows from these functions, and don't
// test the user themselves. An export that takes `Staff` is only for the office.
import calls { CallError }
import server/backend { Staff, Tx, User }
import server/private_rows { Private }
import ../share/shifts { Shift, Today }
import ./away { TimeAway }
import ./booking { Booking }
import ./booking_rules
import ./roles { Role }
import ./state { Pitch, State, Vendor }
import ./usual_shift { UsualShift }

// Who is asking. Only this module can make one, so an export can't ask as someone else.
pub check Viewer { pub readonly is_office: Bool, pub readonly vendor_id: Text? }

pub fn viewer(db: State, user: User) -> Viewer {
  Viewer { is_office: user.role >= Role.staff.rank(), vendor_id: db.vendor_id_of(user.id) }
}

// Whoever a change is made for, as `State.rules` knows them.
pub fn author(db: State, tx: Tx) -> Viewer {
  Viewer { is_office: tx.role >= Role.staff.rank(), vendor_id: db.vendor_id_of(tx.user_id) }
}

pub fn office(db: State, staff: Staff) -> Viewer {
  Viewer { is_office: true, vendor_id: db.vendor_id_of(staff.id) }
}

// A usual shift books with its vendor's powers and no more. main.stet limits who may call this.
pub fn as_vendor(vendor_id: Str) -> Viewer { Viewer { is_office: false, vendor_id } }

// The office acts for every vendor, and a vendor only for themselves.
pub fn Viewer.acts_for(self, vendor_id: Str) -> Bool { @is_office or @vendor_id == vendor_id }

// Over the vendor that it's linked to, an office account has only a vendor's powers.
pub fn Viewer.is_office_for(self, vendor_id: Str) -> Bool { @is_office and @vendor_id != vendor_id }

fn needs_a_colleague() -> CallError {
  calls.forbidden("This is your own record, so a colleague has to do that.")
}

pub fn vendor(db: State, asking: Viewer, id: Str) -> Vendor {
  if asking.acts_for(id) and db.vendors.get(id) is some(found) { return found }
  fail calls.not_found("There's no such vendor.")
}

// For an export that takes `Staff`, and changes a vendor or their shifts.
pub fn vendor_to_manage(db: State, author: Viewer, id: Str) -> Vendor {
  found = vendor(db, author, id)
  if not author.is_office_for(id) { fail needs_a_colleague() }
  found
}

fn not_let_in() -> CallError {
  calls.forbidden("This is for vendors whom the office has let in.")
}

pub fn check_is_let_in(asking: Viewer) {
  if not asking.is_office and asking.vendor_id is none { fail not_let_in() }
}

// Returns the viewer's own id, if they're a vendor who can book.
pub fn selling_vendor_id(db: State, asking: Viewer) -> Text {
  id = asking.vendor_id else fail not_let_in()
  if vendor(db, asking, id).has_left {
    fail calls.forbidden("The office has you down as having left, so you can't book.")
  }

  id
}

pub fn pitch(db: State, id: Str) -> Pitch {
  db.pitches.get(id) else fail calls.not_found("There's no such pitch.")
}

// This is the only way to look inside a vendor's private row, as main.stet claims.
pub fn look_inside<T: Copy + Owned>(asking: Viewer, stored: Private<T>) -> T? {
  claim (result is not none) == (asking.is_office or asking.vendor_id == stored.owner)
  claim if result is some(found) { identical(found, booking_rules.inside(stored)) }

  if not asking.acts_for(stored.owner) { return none }
  stored.read(private_rows.read_as(stored.owner))
}

// A booking that the viewer may see.
pub data Entry { id: Text, vendor_id: Text, booking: Booking }

pub fn entry(asking: Viewer, id: Str, stored: Private<Booking>) -> Entry? {
  claim (result is not none) == (asking.is_office or asking.vendor_id == stored.owner)

  Entry { id, vendor_id: stored.owner, booking: try look_inside(asking, stored) }
}

// Someone else's booking gets the same answer as one that doesn't exist.
pub fn booking(db: State, asking: Viewer, id: Str) -> Entry {
  claim if succeeds {
    result.id == id
      and db.bookings.row(id) is some(stored)
      and stored.owner == result.vendor_id
      and identical(booking_rules.inside(stored), result.booking)
  }

  if db.bookings.get(id) is some(stored) and entry(asking, id, stored) is some(found) {
    return found
  }

  fail calls.not_found("That booking isn't there. It may have been canceled.")
}

// For an export that takes `Staff`, and changes a booking.
pub fn booking_to_manage(db: State, author: Viewer, id: Str) -> Entry {
  found = booking(db, author, id)
  if not author.is_office_for(found.vendor_id) { fail needs_a_colleague() }
  found
}

pub fn save(edit db: State, changed: Entry) {
  // The proofs of `State.rules` rest on this.
  claim db.bookings.row(changed.id) is some(stored)
    and stored.owner == changed.vendor_id
    and identical(booking_rules.inside(stored), changed.booking)

  db.bookings.put(changed.id, Private(changed.vendor_id, changed.booking))
}

pub fn booking_at(db: State, asking: Viewer, vendor_id: Str, shift: Shift) -> Entry? {
  (id, stored) = try db.bookings.find(it => it.diary, (vendor_id, shift.number()))
  entry(asking, id, stored)
}

pub fn has_booked(db: State, asking: Viewer, vendor_id: Str, pitch_id: Str, shift: Shift) -> Bool {
  booking_at(db, asking, vendor_id, shift)?.booking.pitch_id == pitch_id
}

// A vendor's bookings in order of time, between two shifts' numbers.
pub fn diary(
  db: State,
  asking: Viewer,
  vendor_id: Str,
  from: Int = Int.min_value(),
  through: Int = Int.max_value(),
) -> List<Entry> {
  rows = db.bookings.all_by(it => it.diary).from((vendor_id, from)).through((vendor_id, through))
  rows.to_list().filter_map(((id, stored)) => entry(asking, id, stored))
}

// A vendor's usual shifts with their ids, from Monday morning.
pub fn usual_week(db: State, asking: Viewer, vendor_id: Str) -> List<(Text, UsualShift)> {
  rows = db.usual_shifts.all_by(it => it.week).under(vendor_id).to_list()
  rows.filter_map(((id, stored)) => some((id, try look_inside(asking, stored))))
}

// Someone else's usual shift gets the same answer as one that doesn't exist.
pub fn check_usual_shift(db: State, asking: Viewer, id: Str) {
  if db.usual_shifts.get(id) is some(stored) and asking.acts_for(stored.owner) { return }
  fail calls.not_found("That usual shift isn't there. It may have been removed.")
}

// All of a vendor's times away with their ids, including those that are over.
pub fn times_away(db: State, asking: Viewer, vendor_id: Str) -> List<(Text, TimeAway)> {
  claim every found in result {
    db.times_away.row(found.0) is some(stored)
      and stored.owner == vendor_id
      and booking_rules.inside(stored) == found.1
  }

  rows = db.times_away.all_with_key(it => it.vendor, vendor_id).to_list()
  rows.filter_map(((id, stored)) => some((id, try look_inside(asking, stored))))
}

// For an export that takes `Staff`, and changes time away. Returns it with its vendor's id.
pub fn time_away_to_manage(db: State, author: Viewer, id: Str) -> (Text, TimeAway) {
  if db.times_away.get(id) is some(stored) and look_inside(author, stored) is some(found) {
    if not author.is_office_for(stored.owner) { fail needs_a_colleague() }
    return (stored.owner, found)
  }

  fail calls.not_found("That time away isn't there. It may have been ended.")
}

pub fn check_can_book_past(asking: Viewer, vendor_id: Str) {
  if not asking.is_office { fail calls.invalid("That shift is over.") }
  if not asking.is_office_for(vendor_id) { fail needs_a_colleague() }
}

// Returns why the viewer can't cancel a booking that they can see, or none if they can.
pub fn cancel_refusal(asking: Viewer, saved: Entry, today: Today) -> CallError? {
  has_started = today.has_started(saved.booking.shift)
  if has_started and asking.is_office and not asking.is_office_for(saved.vendor_id) {
    return needs_a_colleague()
  }

  if saved.booking.attendance is not :unrecorded {
    return calls.invalid("The office has recorded that shift, so it can't be canceled.")
  }

  if has_started and not asking.is_office {
    return calls.invalid("That shift has started, so only the office can cancel it.")
  }

  none
}

// Returns why the viewer can't ask to be excused from a booking that they can see, or none.
pub fn request_refusal(db: State, asking: Viewer, saved: Entry, today: Today) -> Str? {
  if asking.vendor_id != saved.vendor_id { return "Only the vendor can ask to be excused." }
  if saved.booking.attendance.counts() { return "That shift already counts." }
  if saved.booking.is_asking() { return "You've already asked, and the office will answer." }
  if db.periods.is_too_long_ago(today, saved.booking.shift) {
    return "That shift is too long ago to count."
  }

  none
}
