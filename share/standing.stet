// Who is a pitch's regular, and how close each vendor is. This is only arithmetic on tallies,
// which src/ledger.stet counts.

// When a vendor started on a pitch: the number of their first shift that counts, and the id of its
// booking. Ids go up, so if an excused vendor and their stand-in share a first shift, the one who
// booked it first started first.
pub type Start = (Int, Text)

// One vendor's record on one pitch. `shifts` is how many recent ones count.
pub data Tally { vendor_id: Text, shifts: Size, started: Start }

fn Tally.outranks(self, other: Tally) -> Bool {
  @shifts > other.shifts or (@shifts == other.shifts and @started < other.started)
}

pub fn regular(tallies: [Tally]) -> Tally? {
  claim (result is none) == (every tally in tallies { tally.shifts == 0 })
  claim if result is some(best) { tallies.has(best) and best.shifts > 0 }

  // Nobody has more shifts, and nobody who has as many started earlier.
  claim if result is some(best) {
    every other in tallies {
      other.shifts < best.shifts or (other.shifts == best.shifts and best.started <= other.started)
    }
  }

  var best: Tally? = none
  for tally in tallies {
    if tally.shifts > 0 and (best.map(leader => tally.outranks(leader)) else true) { best = tally }
  }

  best
}

// How many more shifts would put a vendor ahead of the leader, if the leader's tally stood still.
pub fn shifts_to_overtake(behind: Tally, leader: Tally) -> Int {
  // That many are enough, and one fewer isn't.
  claim would_lead(behind, result, leader) and not would_lead(behind, result - 1, leader)

  leader.shifts - behind.shifts + (if behind.started < leader.started { 0 } else { 1 })
}

spec fn would_lead(behind: Tally, more: Int, leader: Tally) -> Bool {
  behind.shifts + more > leader.shifts
    or (behind.shifts + more == leader.shifts and behind.started < leader.started)
}

// A larger figure would let a vendor follow someone else's attendance from far off.
pub const largest_figure = 3

// How a vendor stands against the others on a pitch. It has no name or date.
pub type Standing =
  | vacant    // There's no regular, so one shift would earn it.
  | outsider  // There's a regular, and none of their own recent shifts counts.
  | behind(needed: Int)
  | far_behind  // They need more than `largest_figure`.
  | regular(rival_needs: Int)
  | far_ahead  // They're the regular, and anyone else needs more than `largest_figure`.

pub fn Standing.is_regular(self) -> Bool { self is :regular(_) | :far_ahead }

// What a vendor is told.
pub fn standing_of(vendor_id: Str, tallies: [Tally]) -> Standing {
  claim if result is :behind(figure) | :regular(figure) { figure <= 3 }
  claim result is :far_behind | :far_ahead or result == exact_standing_of(vendor_id, tallies)

  // "More than 3" is only said when it's true.
  claim if result is :far_ahead {
    regular(tallies)?.vendor_id == vendor_id and not is_close_race(vendor_id, tallies)
  }

  claim if result is :far_behind {
    regular(tallies) is some(best) and best.vendor_id != vendor_id and any own in tallies {
      own.vendor_id == vendor_id and own.shifts > 0 and not would_lead(own, 3, best)
    }
  }

  exact = exact_standing_of(vendor_id, tallies)
  match exact {
    :behind(needed) if needed > largest_figure => :far_behind
    :regular(rival_needs) if rival_needs > largest_figure => :far_ahead
    else => exact
  }
}

// What the office is told.
pub fn exact_standing_of(vendor_id: Str, tallies: [Tally]) -> Standing {
  claim result is not :far_behind | :far_ahead
  claim result.is_regular() == (regular(tallies)?.vendor_id == vendor_id)
  claim (result is :vacant) == (every tally in tallies { tally.shifts == 0 })
  claim (result is :vacant | :outsider) == not is_in_the_running(vendor_id, tallies)

  // Nobody is told that they've nothing left to do while someone else is the regular.
  claim if result is :behind(needed) { needed >= 1 }

  // That many shifts would put them ahead of the regular, and one fewer wouldn't.
  claim if result is :behind(needed) and regular(tallies) is some(best) {
    any own in tallies {
      own.vendor_id == vendor_id
        and would_lead(own, needed, best)
        and not would_lead(own, needed - 1, best)
    }
  }

  // The regular is never told that a rival needs more than they do. The figure is at most their own
  // count, so that holds even against someone who isn't in `tallies` and starts from nothing.
  spec has_rival = any other in tallies { other.vendor_id != vendor_id and other.shifts > 0 }
  claim if has_rival and result is :regular(rival_needs) and regular(tallies) is some(own) {
    1 <= rival_needs <= own.shifts and every other in tallies {
      other.vendor_id == vendor_id or not would_lead(other, rival_needs - 1, own)
    }
  }

  // Nor are they given a false alarm: a vendor with a recent shift really is that close.
  claim if has_rival and result is :regular(rival_needs) and regular(tallies) is some(own) {
    any other in tallies {
      other.vendor_id != vendor_id and other.shifts > 0 and would_lead(other, rival_needs, own)
    }
  }

  // With no rival, it's what a newcomer would need, who would lose a tie.
  claim if not has_rival and result is :regular(rival_needs) and regular(tallies) is some(own) {
    rival_needs == own.shifts + 1
  }

  leader = regular(tallies) else return :vacant
  if leader.vendor_id != vendor_id {
    own = tallies.first_where(tally => tally.vendor_id == vendor_id and tally.shifts > 0)
    return :behind(shifts_to_overtake(own else return :outsider, leader))
  }

  // Whoever would be the regular without them is the closest.
  others = tallies.filter(tally => tally.vendor_id != vendor_id)
  rival = regular(others) else return :regular(leader.shifts + 1)
  :regular(shifts_to_overtake(rival, leader))
}

// A figure moves with other vendors' attendance. So someone with no recent shift on a pitch is told
// the same whatever the others have done there, as long as it has a regular.
pub proof fn an_outsider_learns_nothing(vendor_id: Str, one: [Tally], other: [Tally]) {
  require not is_in_the_running(vendor_id, one) and not is_in_the_running(vendor_id, other)
  require regular(one) is not none and regular(other) is not none
  claim standing_of(vendor_id, one) == standing_of(vendor_id, other)
}

// Outside a close race, a vendor is told the same whatever the others have done, as long as the
// pitch has a regular and that's them in both cases or in neither.
pub proof fn only_a_close_race_shows(vendor_id: Str, one: [Tally], other: [Tally]) {
  require is_in_the_running(vendor_id, one) and is_in_the_running(vendor_id, other)
  require (regular(one)?.vendor_id == vendor_id) == (regular(other)?.vendor_id == vendor_id)
  require not is_close_race(vendor_id, one) and not is_close_race(vendor_id, other)
  claim standing_of(vendor_id, one) == standing_of(vendor_id, other)
}

// Whether 3 shifts would win this vendor the pitch, or win it from them, even for a newcomer.
spec fn is_close_race(vendor_id: Str, tallies: [Tally]) -> Bool {
  best = regular(tallies) else return false
  if best.vendor_id != vendor_id {
    return any own in tallies { own.vendor_id == vendor_id and would_lead(own, 3, best) }
  }

  best.shifts < 3 or any other in tallies {
    other.vendor_id != vendor_id and other.shifts > 0 and would_lead(other, 3, best)
  }
}

spec fn is_in_the_running(vendor_id: Str, tallies: [Tally]) -> Bool {
  any tally in tallies { tally.vendor_id == vendor_id and tally.shifts > 0 }
}

// Turning up never costs the regular their pitch.
pub proof fn one_more_shift_keeps_the_pitch(before: [Tally], after: [Tally], at: Size) {
  require at < before.size and after.size == before.size and regular(before) == before[at]
  require every i in 0..before.size { i == at or after[i] == before[i] }
  require after[at].shifts > before[at].shifts
  claim regular(after) == after[at]
}
