import ./helpers { striped }

const flicks = [
  Flick { direction: -330, strength: 740 },
  Flick { direction: 330, strength: 740 },
  Flick { direction: 0, strength: 600 },
  Flick { direction: -700, strength: 460 },
  Flick { direction: 700, strength: 460 },
]

// Each zebra's flick leaves it this far to one side of its home, on stripes that are 20 wide.
fn puzzle_missed_by(misses: [F64]) -> Puzzle {
  var herd = List<Zebra>()
  for i, miss in misses {
    home = Pose { position: flicks[i].target(starting_spot).position + Vector { x: miss } }
    herd.push(Zebra { name: "Zebra {i}", home })
  }

  Puzzle { room: striped, herd, needed: 75, perfect_flicks: flicks[..misses.size] }
}

fn played_out(misses: [F64]) -> Round {
  var round = Round(puzzle_missed_by(misses))
  for i in 0..misses.size { _ = round.flick(flicks[i]) }
  for _ in 0..10 { round.inspect() }
  round
}

test "the lion inspects the three worst, in order, and catches those that show" {
  round = played_out([2.0, 12.0, 0.0, 20.0, 1.0])
  expect round.inspected == [3, 1, 0] and round.is_over()
  expect [0, 1, 2, 3, 4].filter(zebra => round.is_caught(zebra)) == [1, 3]
  expect round.stars() == 1
}

test "the lion makes three inspections even if there's nothing to see" {
  round = played_out([0.0, 0.0, 0.0, 0.0])
  expect round.inspected == [0, 1, 2] and round.stars() == 3
}

test "a zebra that shows gets away if three others are worse" {
  round = played_out([10.0, 20.0, 18.0, 16.0])
  expect not round.is_hidden(0) and not round.is_caught(0) and round.stars() == 0
}

test "a zebra that's hidden by just as much as is needed fools the lion" {
  percent = played_out([6.0, 0.0, 0.0]).sighting(0).percent_hidden()
  for (needed, is_hidden) in [(percent, true), (percent + 1, false)] {
    var round = Round(Puzzle { ..puzzle_missed_by([6.0, 0.0, 0.0]), needed })
    _ = round.flick(flicks[0])
    expect round.is_hidden(0) == is_hidden
  }
}

test "the lion waits for the last zebra, and no zebra is flicked twice" {
  var round = Round(puzzle_missed_by([0.0, 0.0, 0.0]))
  for i in 0..3 {
    round.inspect()
    expect round.inspected.is_empty() and round.next_zebra() == i
    expect round.flick(flicks[i]) is not none
  }

  expect round.flick(flicks[3]) is none
}

// The first two zebras are asleep, just where their flicks would have left them.
fn with_two_asleep(misses: [F64]) -> Round {
  Round(Puzzle {
    ..puzzle_missed_by(misses),
    sleepers: List.filled_by(2, i => Sleeper {
      bed: flicks[i].target(starting_spot),
      nudger: i + 2,
    }),
    perfect_flicks: flicks[2..misses.size],
  })
}

test "sleepers count from the start, aren't flicked, and are judged like the others" {
  var round = with_two_asleep([0.0, 20.0, 0.0, 2.0])
  beds = round.poses
  expect round.percent_hidden() == 25
  for zebra in 2..4 {
    expect round.next_zebra() == zebra and round.suspect() is none
    _ = round.flick(flicks[zebra])
  }

  expect round.flick(flicks[4]) is none and round.poses[..2] == beds
  round.finish()

  // The first sleeper ties with the first zebra that was flicked.
  expect round.inspected == [1, 3, 0] and round.is_caught(1) and round.stars() == 2
}

// Returns whether the first zebra is hidden, and then whether it is after each of a fan of flicks.
fn after_nudges(miss: F64) -> (Bool, List<Bool>) {
  var round = Round(puzzle_missed_by([miss, 0.0, 0.0]))
  _ = round.flick(flicks[0])
  outcomes = List.filled_by(100, i => {
    var nudged = copy round
    _ = nudged.flick(Flick { direction: -450 + 25 * (i / 10), strength: 620 + 15 * (i % 10) })
    nudged.is_hidden(0)
  })

  (round.is_hidden(0), outcomes)
}

test "a later tile can nudge an earlier one out of hiding, or into it" {
  (was_hidden, knocked) = after_nudges(0.0)
  expect was_hidden and knocked.has(false)
  (was_already_hidden, mended) = after_nudges(-7.0)
  expect not was_already_hidden and mended.has(true)
}

test "however the herd is flicked, each zebra starts somewhere clear" (
  shots: [Flick; 5],
  is_feeble: Bool,
) {
  var round = Round(puzzle_missed_by([0.0; 5]))
  for shot in shots {
    expect contact.is_clear(round.start(), [], round.poses)
    _ = round.flick(if is_feeble { Flick { ..shot, strength: shot.strength / 10 } } else { shot })
  }
}

// Five zebras and two planters are the most that a gallery has.
const most_blocked_by_a_zebra = 85
const most_blocked_by_a_planter = 50

expect 5 * most_blocked_by_a_zebra + 2 * most_blocked_by_a_planter
  < spare_spots.count(spot => contact.is_clear(spot, [], []))

test "no zebra or planter blocks enough starting places to fill the room" (x: u8, y: u8, turn: u8) {
  position = Vector { x: 500.0 + F64(x) / 3.0, y: 400.0 + F64(y) / 3.0 }
  (zebra, planter) = (Pose { position, angle: F64(turn) }, Disc { center: position, radius: 42.0 })
  expect spare_spots.count(spot => not contact.is_clear(spot, [], [zebra]))
    <= most_blocked_by_a_zebra
  expect spare_spots.count(spot => not contact.is_clear(spot, [planter], []))
    <= most_blocked_by_a_planter
}
