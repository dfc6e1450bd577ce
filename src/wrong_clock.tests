// Usual shifts, after the server's clock has been wrong.
import random
import server/scenarios { kill, move_clock, start, wait }
import ../share/shifts { Weekday, afternoon, morning }
import ./account { signed_in }
import ./house_rules
import ./main { play }
import ./scene_helpers {
  Cast, add_usual, booked_days, cancel, cast_with_a_regular, pass_days, recorded,
}

// Ann usually has every morning, but has canceled 10 March.
fn cast_with_a_canceled_date() -> Cast {
  people = cast_with_a_regular()
  add_usual(people.ann, people.ann_id, people.station, Weekday.all)
  cancel(people.ann, people.ann_id, morning(10))
  people
}

// A wrong clock can end a session, so this signs in afresh.
fn has_every_day_but_the_10th(vendor_id: Str, through: Int) -> Bool {
  booked_days(signed_in("admin"), vendor_id)
    == List.filled_by(through - 1, i => i + 2).filter(day => day != 10)
}

fn be_wrong_briefly(days_ahead: Int) {
  move_clock(24h * days_ahead)
  wait(10s)
  move_clock(-24h * days_ahead)
}

type Restart = not_at_all | while_wrong | once_right

test "once a clock that was far ahead is right, dates are tried from the next midnight"
    with scenarios {
  (days_ahead, restart) = (each(365, 31), each(Restart.all))
  play(() => {
    Cast { ann_id, .. } = cast_with_a_canceled_date()
    move_clock(24h * days_ahead)
    if restart is :while_wrong { start([]) }
    wait(10s)
    move_clock(-24h * days_ahead)
    if restart is :once_right { start([]) }

    wait(14h + 58m)
    expect has_every_day_but_the_10th(ann_id, 15)
    wait(2m + 30s)
    expect has_every_day_but_the_10th(ann_id, 16)
    pass_days(9)
    expect has_every_day_but_the_10th(ann_id, 25)
  })
}

test "what was booked under a wrong clock stays, and later dates follow it" with scenarios {
  play(() => {
    Cast { ann_id, .. } = cast_with_a_canceled_date()
    be_wrong_briefly(10)
    expect has_every_day_but_the_10th(ann_id, 25)
    pass_days(10)
    expect has_every_day_but_the_10th(ann_id, 25)
    pass_days(1)
    expect has_every_day_but_the_10th(ann_id, 26)
  })
}

test "a date stays canceled if the time zone is saved after a wrong clock" with scenarios {
  play(() => {
    Cast { ann_id, .. } = cast_with_a_canceled_date()
    be_wrong_briefly(31)
    signed_in("admin").send(Server.house_rules.set_zone("UTC"))
    pass_days(1)
    expect has_every_day_but_the_10th(ann_id, 16)
  })
}

test "if the clock is put right while the server is off over midnight, it catches up when it starts"
    with scenarios {
  play(() => {
    Cast { ann_id, .. } = cast_with_a_canceled_date()
    move_clock(24h * 365)
    wait(10s)
    kill()
    move_clock(-24h * 364)
    start([])
    wait(59s)
    expect has_every_day_but_the_10th(ann_id, 16)
  })
}

test "a day that a wrong clock has been through still gets its own round" with scenarios {
  play(() => {
    Cast { office, bo_id, market, .. } = cast_with_a_regular()
    add_usual(office, bo_id, market, [:friday])
    be_wrong_briefly(1)
    wait(10s)
    _ = recorded(signed_in("admin"), market, afternoon(-1), bo_id)

    move_clock(24h * 365)
    wait(10s)
    kill()
    move_clock(-24h * 364)
    start([])
    wait(59s)
    expect booked_days(signed_in("admin"), bo_id) == [5, 12]
  })
}

test "putting the clock right doesn't end a pause before midnight" with scenarios {
  play(() => {
    Cast { office, bo_id, market, .. } = cast_with_a_regular()
    add_usual(office, bo_id, market, [:friday])
    _ = recorded(office, market, afternoon(-1), bo_id)
    be_wrong_briefly(365)
    wait(2m)
    expect booked_days(signed_in("admin"), bo_id) == []
    pass_days(1)
    expect booked_days(signed_in("admin"), bo_id) == [5, 12]
  })
}

test "a clock that's briefly behind books nothing" with scenarios {
  days_behind = each(1, 3, 365)
  play(() => {
    Cast { ann_id, .. } = cast_with_a_canceled_date()
    be_wrong_briefly(-days_behind)
    wait(10s)
    expect has_every_day_but_the_10th(ann_id, 15)
    pass_days(1)
    expect has_every_day_but_the_10th(ann_id, 16)
  })
}

test "the rounds come back even if the server crashes or its disk fails as the clock is put right"
    with scenarios {
  set_time_limit(2m)
  play(() => {
    Cast { ann_id, .. } = cast_with_a_canceled_date()
    be_wrong_briefly(365)
    simulate(() => wait(3s))
    wait(2m)
    pass_days(1)
    expect has_every_day_but_the_10th(ann_id, 16)
  })
}

test "whatever the clock has done, no canceled date comes back, and no other is left out" (
  seed: u64,
) with scenarios {
  set_time_limit(3m)
  play(() => {
    Cast { ann_id, .. } = cast_with_a_canceled_date()
    var rng = random.new(seed), canceled: List<Int> = [10], today = 1, days_ahead = 0
    for _ in 0..6 {
      wrong_by = [0, 0, 1, 3, 10, 20, 31, 365, -1, -3, -10, -365][rng.below(12)]
      is_off = rng.below(3) == 0
      if is_off { kill() }
      move_clock(24h * (wrong_by - days_ahead))
      days_ahead = wrong_by
      if is_off { start([]) }
      wait(1s * rng.below(5))

      nights = rng.below(3)
      pass_days(nights)
      today += nights

      office = signed_in("admin")
      booked = booked_days(office, ann_id)
      expect not booked.any(day => canceled.has(day))
      if booked.is_empty() { continue }
      day = booked[rng.below(booked.size)]
      cancel(office, ann_id, morning(day))
      canceled.push(day)
    }

    move_clock(-24h * days_ahead)
    wait(3s)
    pass_days(1)
    booked = booked_days(signed_in("admin"), ann_id)
    for day in today + 2..=today + 15 { expect booked.has(day) != canceled.has(day) }
  })
}
