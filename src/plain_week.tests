// Usual shifts and time away, read slowly from NOTES.md, and compared with the running server. Like
// plain_book.tests, which it builds on, the model calls none of the code that it checks.
import calls { Seen }
import random
import server/scenarios { kill, move_clock, start, wait }
import ../share/shifts { Half, Weekday, day_of, march, short_date }
import ./account { signed_in }
import ./attendance { Mark }
import ./bookings
import ./history
import ./main { play }
import ./pitches
import ./plain_book { Line, PlainBook }
import ./scene_helpers {
  Cast, booking_id_of, cast, days_away, give_time_away, recorded, reserve, week_of,
}
import ./time_away
import ./usual_week

// `weekday` is 0 for Monday. `serial` tells apart everything that the model has made.
data Usual {
  serial: Int,
  vendor_id: Text,
  pitch_id: Text,
  weekday: Int,
  half: Half,
  tried: List<Int> = [],
  refused: List<Int> = [],
}

fn Usual.on(self, day: Int) -> Line {
  Line { id: "", vendor_id: @vendor_id, pitch_id: @pitch_id, day, half: @half }
}

// `covers` has usual shifts' serials, and `excused` the shifts that still have its mark.
data Away {
  vendor_id: Text,
  first: Int,
  last: Int,
  releases: Bool,
  covers: List<Int>,
  excused: List<(Int, Half)> = [],
}

fn Away.days(self) -> List<Int> { List.filled_by(@last - @first + 1, i => @first + i) }

data PlainWeek {
  book: PlainBook,
  usuals: List<Usual> = [],  // in the order that they were added
  aways: List<Away> = [],
  closed: List<Text> = [],
}

fn PlainWeek.is_paused(self, usual: Usual) -> Bool {
  @closed.has(usual.pitch_id) or @book.counted(usual.pitch_id, usual.vendor_id).is_empty()
}

fn PlainWeek.has(self, wanted: Line) -> Bool {
  @book.lines.any(line => Line { ..line, attendance: :unrecorded, is_released: false } == wanted)
}

fn PlainWeek.excuse(edit self, line_at: Int, away_at: Int) {
  edit line = @book.lines[line_at]
  line.attendance = :excused
  line.is_released = @aways[away_at].releases
  @aways[away_at].excused.push((line.day, line.half))
}

// Goes a day at a time, with a turn for the regulars and then one for the rest.
fn PlainWeek.try_dates(edit self, first_usual: Int = 0) {
  for day in @book.day..=@book.day + 14 {
    for is_regulars_turn in [true, false] {
      for at in first_usual..@usuals.size {
        usual = copy @usuals[at]
        if (day - 1) % 7 != usual.weekday or usual.tried.has(day) { continue }
        is_regular = @book.regular(usual.pitch_id) == usual.vendor_id
        is_due = (is_regular or day <= @book.day + 7) and not @book.has_started(usual.on(day))
        if is_regular == is_regulars_turn and is_due and not @is_paused(usual) {
          @try_date(at, day)
        }
      }
    }
  }
}

fn PlainWeek.try_date(edit self, at: Int, day: Int) {
  (serial, line) = (@usuals[at].serial, @usuals[at].on(day))
  @usuals[at].tried.push(day)
  if @has(line) { return }
  if @book.clashes(line) { return @usuals[at].refused.push(day) }

  @book.lines.push(line)
  covering = @aways.find_where(away => away.covers.has(serial) and away.first <= day <= away.last)
  if covering is some(away_at) { @excuse(@book.lines.size - 1, away_at) }
}

// The days of this time away that the vendor usually has on this pitch and half, and that nothing
// will now book for them.
fn PlainWeek.days_left_unbooked(self, away: Away, pitch_id: Str, half: Half) -> List<Int> {
  theirs = @usuals.filter(it => it.vendor_id == away.vendor_id and it.pitch_id == pitch_id)
  away.days().filter(day => theirs.any(usual => {
    line = usual.on(day)
    usual.half == half and usual.tried.has(day) and not @book.has_started(line) and not @has(line)
  }))
}

// The days of this time away from which the vendor has no more bookings in it on these pitches.
fn PlainWeek.days_after_bookings(self, away: Away, pitch_ids: [Text]) -> List<Int> {
  theirs = @book.lines.filter(it => it.vendor_id == away.vendor_id and pitch_ids.has(it.pitch_id))
  away.days().filter(day => not theirs.any(line => day <= line.day <= away.last))
}

// Some words that a paragraph of the notice has to have, and exactly the dates that it lists.
data ToSay { words: List<Text>, dates: List<Text> = [] }

// `pitches` has their names and ids, in order of name.
fn PlainWeek.notice(self, away: Away, pitches: [(Text, Text)]) -> List<ToSay> {
  usuals = @usuals.filter(it => it.vendor_id == away.vendor_id)
  var to_say = List<ToSay>(), told = List<Int>()
  if usuals.is_empty() { told = @days_after_bookings(away, pitches.map(it => it.1)) }
  if not told.is_empty() {
    to_say.push(ToSay { words: [in_words(told), "n't covered"] })
  }

  for (name, id) in pitches {
    days = @days_after_bookings(away, [id])
    is_theirs = @book.regular(id) == away.vendor_id and not @closed.has(id)
    if is_theirs
        and not usuals.any(it => it.pitch_id == id)
        and not days.is_empty()
        and days != told {
      to_say.push(ToSay { words: [" {in_words(days)}.", "the regular at {name},"] })
    }
  }

  places = pitches
    .flat_map(((name, id)) => Half.all.map(half => ToSay {
      words: ["{name}, {half.name}:"],
      dates: @days_left_unbooked(away, id, half).map(day => in_words([day])),
    }))
    .filter(place => not place.dates.is_empty())
  if not places.is_empty() { to_say.push(ToSay { words: ["booked and excused by hand"] }) }
  to_say + places
}

fn in_words(days: [Int]) -> Text {
  (first, last) = (short_date(march(days[0])), short_date(march(days[days.size - 1])))
  if days.size == 1 { first } else { "{first} to {last}" }
}

// ## Each step, taken by both the server and the model

fn add_in_both(people: Cast, edit plain: PlainWeek, usual: Usual, by_office: Bool) {
  Usual { vendor_id, pitch_id, weekday, half, .. } = usual
  vendor = if vendor_id == people.ann_id { people.ann } else { people.bo }
  adding = Server.usual_week.add(vendor_id, pitch_id, [Weekday.all[weekday]], half)
  reply = (if by_office { people.office } else { vendor }).post_call(adding)
  is_second =
    plain.usuals.any(it => (it.vendor_id, it.weekday, it.half) == (vendor_id, weekday, half))
  expect reply.status() == (if is_second { 400 } else { 200 })
  if is_second { return }

  for edit away in plain.aways {
    if by_office and away.vendor_id == vendor_id { away.covers.push(usual.serial) }
  }

  plain.usuals.push(usual)
  plain.try_dates(first_usual: plain.usuals.size - 1)
}

// Books a shift in the coming week by hand, if it can be booked.
fn book_in_both(people: Cast, edit plain: PlainWeek, line: Line) {
  if plain.book.clashes(line) or plain.closed.has(line.pitch_id) { return }
  _ = reserve(people.office, line.pitch_id, line.shift(), line.vendor_id)
  plain.book.lines.push(line)
}

fn remove_in_both(people: Cast, edit plain: PlainWeek, at: Int) {
  usual = plain.usuals.remove(at)
  for row in week_of(people.office, usual.vendor_id) {
    if Int(row.weekly.weekday) == usual.weekday and row.weekly.half == usual.half {
      people.office.send(Server.usual_week.remove(row.id))
    }
  }
}

fn go_away_in_both(
  people: Cast,
  edit plain: PlainWeek,
  vendor_id: Str,
  first: Int,
  last: Int,
  releases: Bool,
) {
  covers = plain.usuals.filter(it => it.vendor_id == vendor_id).map(it => it.serial)
  to_excuse = List.filled_by(plain.book.lines.size, at => at).filter(at => {
    line = plain.book.lines[at]
    line.vendor_id == vendor_id and first <= line.day <= last and line.attendance is :unrecorded
  })

  overlaps =
    plain.aways.any(it => it.vendor_id == vendor_id and max(it.first, first) <= min(it.last, last))
  if overlaps or (covers.is_empty() and to_excuse.is_empty()) {
    expect give_time_away(people.office, vendor_id, first, last, releases) fails e
      and e.kind is :invalid
    return
  }

  outcome = give_time_away(people.office, vendor_id, first, last, releases)
  expect outcome.excused == to_excuse.size
  away = Away { vendor_id, first, last, releases, covers }
  plain.aways.push(away)
  for at in to_excuse { plain.excuse(at, plain.aways.size - 1) }

  pitches: List<(Text, Text)> = [("Market", people.market), ("Station", people.station)]
  to_say = plain.notice(away, pitches)
  expect outcome.notice.size == to_say.size
  for i, said in outcome.notice {
    expect to_say[i].words.all(it => said.text.contains(it)) and said.dates == to_say[i].dates
  }
}

fn come_back_in_both(people: Cast, edit plain: PlainWeek, away_at: Int, back: Int) {
  away = copy plain.aways[away_at]
  if back > away.last { return }

  var stood_in = List<Int>()
  for at, line in copy plain.book.lines {
    is_its = line.vendor_id == away.vendor_id and away.excused.has((line.day, line.half))
    if not is_its or line.day < back or plain.book.has_started(line) { continue }
    if line.is_released and plain.book.clashes(Line { ..line, vendor_id: "anyone" }) {
      stood_in.push(line.day)
    } else {
      plain.book.lines[at] = Line { ..line, attendance: :unrecorded, is_released: false }
      plain.aways[away_at].excused.retain(it => it != (line.day, line.half))
    }
  }

  if back <= away.first {
    _ = plain.aways.remove(away_at)
  } else {
    plain.aways[away_at].last = back - 1
  }

  shown = people.office.send(Server.history.of_vendor(away.vendor_id)).times_away
  id = shown.first_where(row => row.first_day == march(away.first))?.id else panic("it isn't over")
  expect people.office.send(Server.time_away.end(id, march(back))).map(it => day_of(it.date))
    == stood_in.sorted()
}

// Cancels a shift that's unrecorded, and marks any other as missed, or as excused if it's to come.
fn undo_in_both(people: Cast, edit plain: PlainWeek, at: Int) {
  line = copy plain.book.lines[at]
  booking_id = booking_id_of(people.office, line.vendor_id, line.shift())
  if line.attendance is :unrecorded {
    _ = plain.book.lines.remove(at)
    return people.office.send(Server.bookings.cancel(booking_id))
  }

  plain.book.lines[at].attendance = if plain.book.has_started(line) { :missed } else { :excused }
  seen = Seen.of(Mark { booking_id, attendance: line.attendance, is_released: line.is_released })
  people.office.send(Server.attendance.record(seen, plain.book.lines[at].attendance))
  for edit away in plain.aways {
    if away.vendor_id == line.vendor_id { away.excused.retain(it => it != (line.day, line.half)) }
  }
}

fn close_in_both(people: Cast, edit plain: PlainWeek, pitch_id: Str, is_closed: Bool) {
  people.office.send(Server.pitches.set_closed(pitch_id, is_closed))
  if is_closed { plain.closed.push(pitch_id) } else { plain.closed.retain(id => id != pitch_id) }
}

// A session doesn't last as long as some of these runs.
fn sign_in_again(edit people: Cast) {
  (people.office, people.ann, people.bo) = (signed_in("admin"), signed_in("ann"), signed_in("bo"))
}

// The server is off meanwhile, so however many nights that is, it has one round.
fn pass_hours(edit people: Cast, edit plain: PlainWeek, hours: Int) {
  kill()
  move_clock(1h * hours)
  start([])
  wait(3s)
  sign_in_again(edit people)
  nights = (plain.book.hour + hours) / 24
  plain.book.day += nights
  plain.book.hour = (plain.book.hour + hours) % 24
  if nights > 0 { plain.try_dates() }
}

// The server can't tell that its clock is ahead, so that's a night like any other.
fn run_ahead_briefly(edit people: Cast, edit plain: PlainWeek, days: Int) {
  move_clock(24h * days)
  wait(3s)
  move_clock(-24h * days)
  start([])
  sign_in_again(edit people)
  plain.book.day += days
  plain.try_dates()
  plain.book.day -= days
}

fn expect_same_record(people: Cast, plain: PlainWeek, vendor_id: Str) {
  record = people.office.send(Server.history.of_vendor(vendor_id))
  lines = plain.book.lines
    .filter(it => it.vendor_id == vendor_id)
    .sorted_by(it => (-it.day, it.half is :morning))
  expect record.shifts.map(
    row => (row.shift, row.pitch_id, row.mark.attendance, row.mark.is_released)
  ) == lines.map(line => (line.shift(), line.pitch_id, line.attendance, line.is_released))

  usuals = plain.usuals
    .filter(it => it.vendor_id == vendor_id)
    .sorted_by(it => (it.weekday, it.half is :afternoon))
  expect record.usual_week.map(row => (row.pause is not none, row.unbooked.map(day_of)))
    == usuals.map(usual => {
      coming = usual.refused.sorted().filter(day => not plain.book.has_started(usual.on(day)))
      (plain.is_paused(usual), coming.filter(day => not plain.has(usual.on(day))))
    })

  aways = plain.aways.filter(it => it.vendor_id == vendor_id and it.last >= plain.book.day)
  expect days_away(people.office, vendor_id) == aways.map(it => (it.first, it.last)).sorted()
}

test "through weeks of usual shifts and time away, every record is what a plain model says" (
  seed: u64,
) with scenarios {
  set_time_limit(5m)
  play(() => {
    var people = cast()
    vendor_ids: List<Text> = [people.ann_id, people.bo_id]
    var plain = PlainWeek { book: PlainBook { vendor_ids } }, rng = random.new(seed)
    for i, pitch_id in [people.station, people.station, people.market] {
      line = Line {
        id: "",
        vendor_id: vendor_ids[i % 2],
        pitch_id,
        day: -3 * rng.below(9) - i,
        half: :morning,
      }

      _ = recorded(people.office, pitch_id, line.shift(), line.vendor_id)
      plain.book.lines.push(Line { ..line, attendance: :attended })
    }

    // Two vendors are seldom tried for one date together, unless they've both been paused.
    close_in_both(people, edit plain, people.station, true)
    for serial, vendor_id in vendor_ids {
      usual = Usual { serial, vendor_id, pitch_id: people.station, weekday: 6, half: :morning }
      add_in_both(people, edit plain, usual, false)
    }

    close_in_both(people, edit plain, people.station, false)
    for serial in 2..36 {
      take_a_step(edit people, edit plain, edit rng, serial)
      for id in vendor_ids { expect_same_record(people, plain, id) }
    }
  })
}

// The draws crowd onto a few shifts of the week, so that vendors often want the same one.
fn take_a_step(edit people: Cast, edit plain: PlainWeek, edit rng: random.Rng, serial: Int) {
  vendor_id = copy plain.book.vendor_ids[rng.below(2)]
  pitch_id = if rng.below(4) == 0 { people.market } else { people.station }
  (soon, coin) = (plain.book.day + rng.below(8), rng.below(2) == 0)
  match rng.below(19) {
    0..=4 => {
      usual = Usual {
        serial,
        vendor_id,
        pitch_id,
        weekday: rng.below(3),
        half: Half.all[rng.below(2)],
      }

      add_in_both(people, edit plain, usual, coin)
    }
    5 if not plain.usuals.is_empty() =>
      remove_in_both(people, edit plain, rng.below(plain.usuals.size))
    6 | 7 => go_away_in_both(people, edit plain, vendor_id, soon - 2, soon + rng.below(20), coin)
    8 | 9 if not plain.aways.is_empty() =>
      come_back_in_both(people, edit plain, rng.below(plain.aways.size), soon)
    10 | 11 => undo_in_both(people, edit plain, rng.below(plain.book.lines.size))
    12 => close_in_both(people, edit plain, pitch_id, coin and not plain.closed.has(pitch_id))
    13 | 14 => book_in_both(people, edit plain, Line {
      id: "",
      vendor_id,
      pitch_id,
      day: soon,
      half: Half.all[rng.below(2)],
    })
    15 => run_ahead_briefly(edit people, edit plain, [1, 10, 31, 365][rng.below(4)])
    else => pass_hours(edit people, edit plain, [5, 24, 24, 100][rng.below(4)])
  }
}
