// A saved usual shift, which a vendor works every week.
import time { Date }
import server/private_rows { Private }
import server/store
import ../share/shifts { Weekly }

// If its vendor added it, `not_covered_by` has the ids of the times away that they had by then. Any
// other time away of theirs covers it.
pub data UsualShift { pitch_id: Text, weekly: Weekly, not_covered_by: List<Text> }

// Each row's owner is its vendor's id. Ids go up, so rows are in the order that they were added.
pub type UsualShifts = store.Table<Text, Private<UsualShift>, store.InMemory, UsualIndexes>

pub data UsualIndexes {
  week: store.Index<(Text, Int)>,  // by vendor and place in the week
  pitch: store.Index<Text>,
}

pub UsualIndexes is store.Indexes<Text, Private<UsualShift>> {
  fn add_keys(edit self, _id: Text, stored: Private<UsualShift>) {
    usual = stored.read_for_index(@week)
    @week.add_unique((stored.owner, usual.weekly.number()))
    @pitch.add(usual.pitch_id)
  }
}

// What came of trying a date. One that the vendor already had is `:booked`.
pub type Try = booked | refused

// By usual shift and date. A try is kept for as long as its usual shift is.
pub type UsualTries = store.Table<(Text, Date), Try>

// When a pitch's usual shifts are next tried, by the pitch's id.
pub type Rounds = store.Table<Text, Moment, store.InMemory, RoundIndexes>

pub data RoundIndexes { due: store.Due }

pub RoundIndexes is store.Indexes<Text, Moment> {
  fn add_keys(edit self, _pitch_id: Text, due: Moment) { @due.add(due) }
}

// The days on which a round was run or first set. Once a wrong clock is put right, rounds.stet
// tells from these whether a real midnight was missed.
pub type RoundDays = store.Table<Date, ()>
