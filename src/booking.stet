// A saved booking, and the ways to find one.
import server/private_rows { Private }
import server/store
import ../share/shifts { Shift }

pub type Attendance = unrecorded | attended | missed | excused

// Whether the shift counts toward being the regular.
pub table Attendance.counts(self) -> Bool {
  :attended or :excused  => true
  :missed or :unrecorded => false
}

pub data Booking { pitch_id: Text, shift: Shift, attendance: Attendance = :unrecorded }

// Each row's owner is its vendor's id. A shift's key is its number.
pub type Bookings = store.Table<Text, Private<Booking>, store.InMemory, BookingIndexes>

pub data BookingIndexes {
  holder: store.Index<(Text, Int)>,  // by pitch and shift
  diary: store.Index<(Text, Int)>,   // by vendor and shift
  shift: store.Index<Int>,
  unrecorded: store.Index<Int>,  // by shift, for the office

  // The shifts that count. Standings are read from these two alone, so they can't tell an excused
  // shift from an attended one, or a missed shift from one that's unrecorded.
  credit: store.Index<(Text, Int)>,            // by pitch and shift
  own_credit: store.Index<(Text, Text, Int)>,  // by vendor, pitch and shift
}

pub BookingIndexes is store.Indexes<Text, Private<Booking>> {
  fn add_keys(edit self, _id: Text, stored: Private<Booking>) {
    booking = stored.read_for_index(@holder)
    shift = booking.shift.number()
    @holder.add_unique((booking.pitch_id, shift))
    @diary.add_unique((stored.owner, shift))
    @shift.add(shift)
    if booking.attendance is :unrecorded { @unrecorded.add(shift) }
    if booking.attendance.counts() {
      @credit.add((booking.pitch_id, shift))
      @own_credit.add((stored.owner, booking.pitch_id, shift))
    }
  }
}
