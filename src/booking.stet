// A saved booking, and the ways to find one.
import server/private_rows { Private }
import server/store
import ../share/shifts { Shift }
import ./booking_rules

pub type Attendance = unrecorded | attended | missed | excused

// Whether the shift counts toward being the regular.
pub table Attendance.counts(self) -> Bool {
  :attended or :excused  => true
  :missed or :unrecorded => false
}

pub type Reason = Text
  where not it.is_blank() and it.char_count() <= 300, "Give a reason, in up to 300 characters."

// A vendor's request to be excused.
pub data Request { reason: Reason, is_answered: Bool }

// A released booking is still on its vendor's record, but no longer holds the pitch.
pub data Booking {
  pitch_id: Text,
  shift: Shift,
  attendance: Attendance = :unrecorded,
  request: Request? = none,
  is_released: Bool = false,
  // the id of the time away that excused it, if it's not been marked since
  excused_by: Text? = none,
} where not is_released or attendance is :missed | :excused

// A shift that counts has nothing left to ask for. If that mark is corrected, the request is back.
pub fn Booking.is_asking(self) -> Bool {
  @request?.is_answered == false and not @attendance.counts()
}

pub fn Booking.decline_request(edit self) {
  if edit @request is some(asked) { asked.is_answered = true }
}

// A vendor who isn't absent after all gets the pitch back.
pub fn Booking.record(edit self, attendance: Attendance) {
  if attendance is :unrecorded | :attended { @is_released = false }
  @attendance = attendance
  @excused_by = none
}

pub fn Booking.excuse_for(edit self, away_id: Str, releases_pitch: Bool) {
  @record(:excused)
  @excused_by = away_id
  if releases_pitch { @is_released = true }
}

// Each row's owner is its vendor's id. A shift's key is its number.
pub type Bookings = store.Table<Text, Private<Booking>, store.InMemory, BookingIndexes>

pub data BookingIndexes {
  holder: store.Index<(Text, Int)>,  // by pitch and shift
  diary: store.Index<(Text, Int)>,   // by vendor and shift
  shift: store.Index<Int>,
  unrecorded: store.Index<Int>,  // by shift, for the office
  asked: store.Index<Int>,       // by shift, for the office

  // The shifts that count. Standings are read from these two alone, so they can't tell an excused
  // shift from an attended one, or a missed shift from one that's unrecorded.
  credit: store.Index<(Text, Int)>,            // by pitch and shift
  own_credit: store.Index<(Text, Text, Int)>,  // by vendor, pitch and shift
}

pub BookingIndexes is store.Indexes<Text, Private<Booking>> {
  fn add_keys(edit self, _id: Text, stored: Private<Booking>) {
    // The rules and the mutations share these four indexes, so a slip here would get past both.
    spec saved = booking_rules.inside(stored)
    spec number = saved.shift.number()
    spec counts = saved.attendance is :attended | :excused
    claim gains(old @holder, @holder, (saved.pitch_id, number), not saved.is_released)
    claim gains(old @diary, @diary, (stored.owner, number), true)
    claim gains(old @credit, @credit, (saved.pitch_id, number), counts)
    claim gains(old @own_credit, @own_credit, (stored.owner, saved.pitch_id, number), counts)

    booking = stored.read_for_index(@holder)
    shift = booking.shift.number()
    if not booking.is_released { @holder.add_unique((booking.pitch_id, shift)) }
    @diary.add_unique((stored.owner, shift))
    @shift.add(shift)
    if booking.attendance is :unrecorded { @unrecorded.add(shift) }
    if booking.is_asking() { @asked.add(shift) }
    if booking.attendance.counts() {
      @credit.add((booking.pitch_id, shift))
      @own_credit.add((stored.owner, booking.pitch_id, shift))
    }
  }
}

// Whether an index gained `key` if it should have, and nothing else.
spec fn gains<K: store.SavedKey + Equal>(
  was: store.Index<K>,
  now: store.Index<K>,
  key: K,
  should: Bool,
) -> Bool {
  every other: K {
    now.has(other) == (was.has(other) or (should and other == key))
  }
}
