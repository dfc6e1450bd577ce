// A saved booking, and the ways to find one.
import server/private_rows { Private }
import server/store
import ../share/shifts { Shift }

pub data Booking { pitch_id: Text, shift: Shift }

// Each row's owner is its vendor's id. A shift's key is its number.
pub type Bookings = store.Table<Text, Private<Booking>, store.InMemory, BookingIndexes>

pub data BookingIndexes {
  holder: store.Index<(Text, Int)>,  // by pitch and shift
  diary: store.Index<(Text, Int)>,   // by vendor and shift
}

pub BookingIndexes is store.Indexes<Text, Private<Booking>> {
  fn add_keys(edit self, _id: Text, stored: Private<Booking>) {
    booking = stored.read_for_index(@holder)
    shift = booking.shift.number()
    @holder.add_unique((booking.pitch_id, shift))
    @diary.add_unique((stored.owner, shift))
  }
}
