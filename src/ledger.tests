import random
import server/private_rows { Private }
import server/saved_state
import ../share/shifts { Half, afternoon, march, morning }
import ./access
import ./booking { Attendance, Booking }
import ./booking_rules
import ./plain_book { Line, PlainBook }
import ./progress
import ./roles { Role }
import ./state { Pitch, RecentDays, Vendor }

const vendor_ids: List<Text> = ["ann", "bo", "cy", "di"]

// A book in which a week counts as recent.
fn empty_book() -> State {
  var db = State {}
  db.periods.recent_days = 7
  db.pitches.insert("station", Pitch { name: "Station", area: "", note: "" })
  for id in vendor_ids {
    db.vendors.insert(id, Vendor { name: "Someone", badge: "", account_id: id })
  }

  db
}

fn write(
  edit db: State,
  vendor_id: Str,
  shift: Shift,
  attendance: Attendance,
  pitch_id: Str = "station",
  is_released: Bool = false,
) {
  id = db.bookings.size().zero_pad(4)
  db.bookings.insert(id, Private(vendor_id, Booking { pitch_id, shift, attendance, is_released }))
}

type LineCount = Int where 0 <= it <= 40

// Returns one made-up book, as the server saves it and as the model does. Its shifts crowd onto the
// days where an answer changes, so that ties and stand-ins are common.
fn made_up_book(
  seed: u64,
  size: LineCount,
  recent_days: RecentDays,
  more_days: [Int] = [],
) -> (State, PlainBook) {
  var db = empty_book(), plain = PlainBook { vendor_ids, recent_days }, rng = random.new(seed)
  db.periods.recent_days = recent_days
  oldest = 2 - recent_days  // the oldest day that counts on 1 March
  var days: List<Int> = [-400, oldest - 1, oldest, oldest + 6, oldest + 7, 0, 1, 2]
  days.extend(more_days)
  for _ in 0..size {
    attendance = Attendance.all[rng.below(4)]
    line = Line {
      id: plain.lines.size.zero_pad(4),
      vendor_id: vendor_ids[rng.below(vendor_ids.size)],
      pitch_id: if rng.below(5) == 0 { "market" } else { "station" },
      day: days[rng.below(days.size)],
      half: Half.all[rng.below(2)],
      attendance,
      is_released: attendance is :missed | :excused and rng.below(3) > 0,
    }

    if plain.clashes(line) { continue }
    write(edit db, line.vendor_id, line.shift(), attendance, line.pitch_id, line.is_released)
    plain.lines.push(line)
  }

  for id in vendor_ids {
    if rng.below(5) > 0 { continue }
    _ = db.vendors.update(id, vendor => { vendor.has_left = true })
    plain.left.push(id)
  }

  (db, plain)
}

fn expect_same_figures(db: State, plain: PlainBook) {
  today = Today { date: march(plain.day), hour: plain.hour }
  expect regular_of(db, "station", today) == plain.regular("station")
  expect booking_rules.recounted_regular(db, "station", today) == plain.regular("station")
  for id in plain.selling() {
    found = tally(db, "station", id, today)
    expect found.map(it => it.started.1) == plain.start("station", id)?.id
    expect (found?.shifts else 0) == plain.counted("station", id).size

    viewer = access.author(db, saved_state.fake_tx(id, Moment.epoch(), 0))
    expect progress.on_pitch(db, viewer, today, id, "station")
      == plain.card("station", "Station", id)

    office = access.author(db, saved_state.fake_tx("clerk", Moment.epoch(), Role.staff.rank()))
    expect progress.on_pitch(db, office, today, id, "station")
      == plain.card("station", "Station", id, is_for_office: true)
  }
}

test "the regular, and each vendor's figures, are those that a plain reading of the brief finds" (
  seed: u64,
  size: LineCount,
  recent_days: RecentDays,
) {
  set_time_limit(2m)
  (db, plain) = made_up_book(seed, size, recent_days)
  for day in [1, 2] {
    for hour in [0, 6, 7, 12, 13, 23] { expect_same_figures(db, PlainBook { ..plain, day, hour }) }
  }
}

test "a regular who isn't warned keeps the pitch for seven quiet days, and one who is warned doesn't" (
  seed: u64,
  size: LineCount,
  recent_days: RecentDays,
) {
  set_time_limit(2m)
  var (db, plain) = made_up_book(seed, size, recent_days, more_days: [4 - recent_days, 4, 7, 8])
  plain.hour = each(0, 9, 23)
  expect_same_figures(db, plain)

  today = Today { date: march(1), hour: plain.hour }
  id = regular_of(db, "station", today) else return
  viewer = access.author(db, saved_state.fake_tx(id, Moment.epoch(), 0))
  is_warned = progress.on_pitch(db, viewer, today, id, "station").is_at_risk
  for line in plain.lines {
    if line.vendor_id != id and not plain.has_started(line) { db.bookings.remove(line.id) }
  }

  var is_kept = true
  for hours in plain.hour..=plain.hour + 7 * 24 {
    later = Today { date: march(1 + hours / 24), hour: hours % 24 }
    if regular_of(db, "station", later) != id { is_kept = false }
  }

  expect is_kept != is_warned
}

test "a shift counts from when it starts to the end of the seventh day" {
  var db = empty_book()
  write(edit db, "ann", afternoon(1), :excused)
  expect regular_of(db, "station", Today { date: march(1), hour: 12 }) is none
  expect regular_of(db, "station", Today { date: march(1), hour: 13 }) == "ann"
  expect regular_of(db, "station", Today { date: march(7), hour: 23 }) == "ann"
  expect regular_of(db, "station", Today { date: march(8), hour: 0 }) is none
}

test "a start from long ago wins a tie, but a missed shift isn't a start" {
  var db = empty_book()
  write(edit db, "bo", morning(-400), :missed)
  write(edit db, "ann", morning(-300), :attended)
  write(edit db, "bo", morning(-1), :attended)
  write(edit db, "ann", morning(0), :excused)
  expect regular_of(db, "station", Today { date: march(1), hour: 9 }) == "ann"
}

test "a vendor who has left isn't the regular" {
  var db = empty_book()
  for day in [-2, -1] { write(edit db, "ann", morning(day), :attended) }
  write(edit db, "bo", morning(0), :attended)
  _ = db.vendors.update("ann", vendor => { vendor.has_left = true })
  expect regular_of(db, "station", Today { date: march(1), hour: 9 }) == "bo"
}

test "a released shift still counts, and its vendor started before their stand-in" {
  var db = empty_book()
  write(edit db, "bo", morning(0), :excused, is_released: true)
  write(edit db, "ann", morning(0), :attended)
  today = Today { date: march(1), hour: 9 }
  found = tallies(db, "station", today)
  expect standing.standing_of("bo", found) == :regular(1)
  expect standing.standing_of("ann", found) == :behind(1)
}
