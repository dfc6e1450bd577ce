// Time away as it's saved. time_away.stet has what the office does with it.
import time { Date }
import server/private_rows { Private }
import server/store

pub data TimeAway { first_day: Date, last_day: Date, releases_pitches: Bool }

// Each row's owner is its vendor's id.
pub type TimesAway = store.Table<Text, Private<TimeAway>, store.InMemory, AwayIndexes>

pub data AwayIndexes { vendor: store.Index<Text> }

pub AwayIndexes is store.Indexes<Text, Private<TimeAway>> {
  fn add_keys(edit self, _id: Text, stored: Private<TimeAway>) { @vendor.add(stored.owner) }
}
