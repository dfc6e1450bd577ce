fn tally(vendor_id: Str, shifts: Size, first_shift: Int) -> Tally {
  Tally { vendor_id, shifts, started: (first_shift, "") }
}

test "the regular has the most shifts, however late they started" {
  expect regular([tally("ann", 2, 1), tally("bo", 3, 9), tally("cy", 1, 0)])?.vendor_id == "bo"
}

test "a tie goes to whoever started first, in either order" {
  (ann, bo) = (tally("ann", 2, 5), tally("bo", 2, 4))
  expect regular([ann, bo]) == bo and regular([bo, ann]) == bo
}

test "if two vendors share a first shift, whoever booked it first started first" {
  excused = Tally { vendor_id: "bo", shifts: 1, started: (4, "id-1") }
  stand_in = Tally { vendor_id: "ann", shifts: 1, started: (4, "id-2") }
  expect regular([stand_in, excused]) == excused
}

test "a pitch with no recent shifts has no regular" {
  expect standing_of("ann", []) is :vacant
  expect standing_of("ann", [tally("ann", 0, 1)]) is :vacant
}

test "a vendor who started first only has to draw level" {
  tallies = [tally("ann", 5, 3), tally("bo", 3, 1), tally("cy", 3, 4)]
  expect standing_of("bo", tallies) == :behind(2)
  expect standing_of("cy", tallies) == :behind(3)
}

test "a vendor with no recent shift is only told that there's a regular" {
  expect standing_of(each("di", "newcomer"), [tally("ann", 5, 3), tally("di", 0, 0)]) is :outsider
}

test "the regular is told what the closest vendor needs" {
  tallies = [tally("cy", 3, 4), tally("ann", 5, 3), tally("bo", 3, 1)]
  expect standing_of("ann", tallies) == :regular(2)
}

test "a regular with no rival is told what a newcomer would need" {
  expect standing_of("ann", [tally("ann", 2, 3), tally("di", 0, 0)]) == :regular(3)
  expect standing_of("ann", [tally("ann", 3, 3)]) is :far_ahead
  expect exact_standing_of("ann", [tally("ann", 3, 3)]) == :regular(4)
}
