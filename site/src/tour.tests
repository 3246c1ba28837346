import ./contact
import ./floor { bounds }
import ./gallery { Guide }
import ./round { Round, starting_spot }
import ./tile

expect Set.of(tour.map(gallery => gallery.id)).size == tour.size

test "no gallery of the tour is won by leaving the herd near the start" {
  var round = Round(each(tour).puzzle())
  while round.flick(Flick {}) is not none {}
  for _ in 0..3 { round.inspect() }
  expect round.stars() == 0
}

const sleepy = tour.filter(gallery => not gallery.sleepers.is_empty())

test "the tour ends with three galleries that have sleepers" {
  expect sleepy == tour[8..]
  expect sleepy.map(it => (it.title, it.sleepers.size, it.flick_count(), it.needed))
    == [("The Dormitory", 1, 2, 70), ("The Night Nursery", 1, 3, 72), ("Midnight", 2, 3, 74)]
  expect sleepy.map(it => (it.benches, it.planters, it.guide, it.peeks))
    == [(0, 0, Guide.chalk, 0), (1, 0, Guide.ghost, 2), (0, 1, Guide.ghost, 3)]
}

test "a sleeper starts in plain sight, away from its spot, and clear of everything" {
  round = Round(each(sleepy).puzzle())
  room = round.puzzle.room
  for zebra, bed in round.poses {
    expect round.sighting(zebra).percent_hidden() <= 60 and not round.is_hidden(zebra)
    expect bed.position.distance_to(round.puzzle.herd[zebra].home.position) >= 60.0
    expect contact.is_clear(bed, room.planters, round.poses[..zebra] + [starting_spot])
    expect tile.rim.all(point => room.is_in_view(bed.place(point)))
  }
}

test "the opening aim touches nothing, at the start or after any perfect flicks" {
  puzzle = each(sleepy).puzzle()
  round = Round.after(puzzle, puzzle.perfect_flicks[..each(0..puzzle.perfect_flicks.size)])
  slide = round.foresee(Flick {})
  expect slide.bumps.is_empty() and slide.rest[..round.poses.size] == round.poses
}

test "each perfect flick takes its own zebra home, with at most one sleeper, and moves no other" {
  puzzle = each(sleepy).puzzle()
  var round = Round(puzzle)
  for flick in puzzle.perfect_flicks {
    before = round.poses
    _ = round.flick(flick)
    expect puzzle.sleepers.count(sleeper => sleeper.nudger == before.size) <= 1
    for zebra, pose in round.poses {
      goes_home = zebra == before.size or puzzle.sleepers.get(zebra)?.nudger == before.size
      expect pose == if goes_home { puzzle.herd[zebra].home } else { before[zebra] }
    }
  }
}

test "each nudge can be made by hand, since every aim that's near it hides both zebras" {
  puzzle = each(sleepy).puzzle()
  sleeper = each(0..puzzle.sleepers.size)
  nudger = puzzle.sleepers[sleeper].nudger
  turn = puzzle.turn_of(nudger)
  before = Round.after(puzzle, puzzle.perfect_flicks[..Int(turn)])
  perfect = puzzle.perfect_flick(turn)
  expect before.next_zebra() == nudger
  ring = perfect.target(before.start())
  expect bounds.has(ring.position) and bounds.has(ring.place(Vector { x: 140.0 }))
  expect perfect.spin.abs() < 180
  for direction in -3..=3 {
    for strength in -3..=3 {
      for spin in -2..=2 {
        var after = copy before
        _ = after.flick(perfect.adjusted(direction: direction, strength: strength).spun_by(spin))
        expect after.is_hidden(sleeper) and after.is_hidden(nudger)
      }
    }
  }
}

// This is the space between two tiles' nearest bumpers.
fn gap_between(one: Pose, other: Pose) -> F64 {
  gaps = tile.bumpers.flat_map(a => tile.bumpers.map(b => {
    one.place(a.center).distance_to(other.place(b.center)) - a.radius - b.radius
  }))

  gaps.min() else panic("a tile has bumpers")
}

// No part of a tile goes further than this from one frame to the next.
const longest_stride = 40.0

type Stray = Int where -300 <= it <= 300

// Each flick is sent roughly at a sleeper, so there are both hits and near misses.
test "a sleeper lies exactly still until a tile reaches it" (shots: [(Flick, Stray); 3]) {
  var round = Round(each(sleepy).puzzle())
  sleepers = round.puzzle.sleepers.size
  for turn, (shot, stray) in shots {
    way = round.poses[turn % sleepers].position - round.start().position
    flick = Flick { ..shot, direction: shot.with_travel(way).direction }.adjusted(direction: stray)
    slide = round.flick(flick) else break
    frames = slide.frames + [slide.rest]
    for zebra in 0..sleepers {
      // It's left pressing on nothing that could push it in the next turn.
      others = slide.rest[..zebra] + slide.rest[zebra + 1..]
      expect contact.is_clear(slide.rest[zebra], round.puzzle.room.planters, others)

      stirs_at = frames.find_where(poses => poses[zebra] != frames[0][zebra]) else continue
      poses = frames[stirs_at - 1]
      expect (poses[..zebra] + poses[zebra + 1..]).any(
        other => gap_between(poses[zebra], other) < longest_stride
      )
    }
  }
}
