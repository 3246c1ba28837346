import ./contact
import ./helpers { expect_no_overlaps }
import ./round { Round }

fn expect_a_perfect_round(gallery: Gallery) {
  round = gallery.puzzle().perfect_round()
  expect round.poses.size == gallery.zebras
  for i in 0..gallery.zebras { expect round.sighting(i).mismatch() == 0 }
  expect round.stars() == 3
}

// None of the searches gave up.
fn expect_a_full_gallery(gallery: Gallery) {
  puzzle = gallery.puzzle()
  expect puzzle.room.benches.size == gallery.benches
    and puzzle.room.planters.size == gallery.planters

  // round.tests shows that this much always leaves a place to start.
  expect puzzle.room.planters.size <= 2 and puzzle.room.planters.all(pot => pot.radius <= 42.0)
  expect puzzle.room.floor.edges.any(edge => edge >= floor.span)
  expect puzzle.herd.all(zebra => has_upright_stripes(puzzle.room, zebra.home))
  expect_no_overlaps(puzzle.herd.map(zebra => zebra.home), puzzle.room.planters)
}

test "every gallery of the tour is complete, and can be played perfectly" {
  gallery = tour[each(0..tour.size)]
  expect_a_full_gallery(gallery)
  expect_a_perfect_round(gallery)
}

type Month = Int where 1 <= it <= 12
type Day = Int where 1 <= it <= 31

test "so is any day's" (year: u16, month: Month, day: Day) {
  expect_a_full_gallery(of_the_day(year, month, day))
  expect_a_perfect_round(of_the_day(year, month, day))
}

test "a floor that no pretty coat can be copied from still gets a herd, which can be hidden" {
  gallery = Gallery { ..tour[6], style: Style { band_width: 400.0 } }
  expect gallery.puzzle().perfect_flicks == spare_flicks
  expect_a_perfect_round(gallery)
}

test "furniture that there's no space for is left out, and a floor of no width is still laid" {
  expect 2 <= Gallery { ..tour[0], benches: 50 }.room().benches.size <= 12
  expect Gallery { ..tour[0], style: Style { band_width: 0.0 } }.room().floor.edges.size == 1000
}

// Saved scores and each day's players rely on these staying as they are.
test "the tour and the daily galleries keep their herds" {
  last_flicks = (tour + [of_the_day(2027, 1, 8), of_the_day(2036, 7, 12)]).map(gallery => {
    flick = gallery.puzzle().perfect_flicks[gallery.flick_count() - 1]
    (flick.direction, flick.strength, flick.spin)
  })

  expect last_flicks == [
    (-256, 330, 5), (-100, 408, 167), (432, 353, 61), (271, 506, 21), (-554, 562, 36),
    (735, 491, -11), (750, 437, 17), (421, 708, -34), (596, 549, -112), (-428, 296, -17),
    (-423, 618, 119), (12, 376, -124), (-683, 434, -141),
  ]
}

test "no gallery of the tour is won by leaving the herd near the start" {
  var round = Round(tour[each(0..tour.size)].puzzle())
  while round.flick(Flick {}) is not none {}
  for _ in 0..3 { round.inspect() }
  expect round.stars() == 0
}

test "a gallery is the same each time, and each day has its own" {
  expect of_the_day(2027, 1, 8).puzzle() == of_the_day(2027, 1, 8).puzzle()
  expect of_the_day(2027, 1, 8).room() != of_the_day(2027, 1, 9).room()
}

expect Set.of(tour.map(gallery => gallery.id)).size == tour.size

const palm_court = Puzzle { ..tour[5].puzzle(), room: tour[4].room() }

test "five wild flicks among the planters leave nothing overlapping" (flicks: [Flick; 5]) {
  var round = Round(palm_court)
  for flick in flicks { _ = round.flick(flick) }
  expect_no_overlaps(round.poses, palm_court.room.planters)
}

const sleepy = tour.filter(gallery => not gallery.sleepers.is_empty())

test "the tour ends with three galleries that have sleepers" {
  expect sleepy == tour[8..]
  expect sleepy.map(it => (it.title, it.sleepers.size, it.flick_count(), it.needed))
    == [("The Dormitory", 1, 2, 70), ("The Night Nursery", 1, 3, 72), ("Midnight", 2, 3, 74)]
  expect sleepy.map(it => (it.benches, it.planters, it.guide, it.peeks))
    == [(0, 0, Guide.chalk, 0), (1, 0, Guide.ghost, 2), (0, 1, Guide.ghost, 3)]
}

test "a sleeper starts in plain sight, away from its spot, and clear of everything" {
  round = Round(each(sleepy).puzzle())
  room = round.puzzle.room
  for zebra, bed in round.poses {
    expect round.sighting(zebra).percent_hidden() <= 60 and not round.is_hidden(zebra)
    expect bed.position.distance_to(round.puzzle.herd[zebra].home.position) >= 60.0
    expect contact.is_clear(bed, room.planters, round.poses[..zebra] + [starting_spot])
    expect tile.rim.all(point => room.is_in_view(bed.place(point)))
  }
}

test "the opening aim touches nothing, at the start or after any perfect flicks" {
  puzzle = each(sleepy).puzzle()
  round = Round.after(puzzle, puzzle.perfect_flicks[..each(0..puzzle.perfect_flicks.size)])
  slide = round.foresee(Flick {})
  expect slide.bumps.is_empty() and slide.rest[..round.poses.size] == round.poses
}

test "each perfect flick takes its own zebra home, with at most one sleeper, and moves no other" {
  puzzle = each(sleepy).puzzle()
  var round = Round(puzzle)
  for flick in puzzle.perfect_flicks {
    before = round.poses
    _ = round.flick(flick)
    expect puzzle.sleepers.count(sleeper => sleeper.nudger == before.size) <= 1
    for zebra, pose in round.poses {
      goes_home = zebra == before.size or puzzle.sleepers.get(zebra)?.nudger == before.size
      expect pose == if goes_home { puzzle.herd[zebra].home } else { before[zebra] }
    }
  }
}

test "each nudge can be made by hand, since every aim that's near it hides both zebras" {
  puzzle = each(sleepy).puzzle()
  sleeper = each(0..puzzle.sleepers.size)
  nudger = puzzle.sleepers[sleeper].nudger
  turn = nudger - puzzle.sleepers.size
  (before, perfect) =
    (Round.after(puzzle, puzzle.perfect_flicks[..turn]), puzzle.perfect_flicks[turn])
  ring = perfect.target(before.start())
  expect bounds.has(ring.position) and bounds.has(ring.place(Vector { x: 140.0 }))
  expect perfect.spin.abs() < 180
  for direction in -3..=3 {
    for strength in -3..=3 {
      for spin in -2..=2 {
        var after = copy before
        _ = after.flick(perfect.adjusted(direction: direction, strength: strength).spun_by(spin))
        expect after.is_hidden(sleeper) and after.is_hidden(nudger)
      }
    }
  }
}

// This is the space between two tiles' nearest bumpers.
fn gap_between(one: Pose, other: Pose) -> F64 {
  gaps = tile.bumpers.flat_map(a => tile.bumpers.map(b => {
    one.place(a.center).distance_to(other.place(b.center)) - a.radius - b.radius
  }))

  gaps.min() else panic("a tile has bumpers")
}

// No part of a tile goes further than this from one frame to the next.
const longest_stride = 40.0

type Stray = Int where -300 <= it <= 300

// Each flick is sent roughly at a sleeper, so there are both hits and near misses.
test "a sleeper lies exactly still until a tile reaches it" (shots: [(Flick, Stray); 3]) {
  var round = Round(each(sleepy).puzzle())
  sleepers = round.puzzle.sleepers.size
  for turn, (shot, stray) in shots {
    way = round.poses[turn % sleepers].position - round.start().position
    flick = Flick { ..shot, direction: shot.with_travel(way).direction }.adjusted(direction: stray)
    slide = round.flick(flick) else break
    frames = slide.frames + [slide.rest]
    for zebra in 0..sleepers {
      // It's left pressing on nothing that could push it in the next turn.
      others = slide.rest[..zebra] + slide.rest[zebra + 1..]
      expect contact.is_clear(slide.rest[zebra], round.puzzle.room.planters, others)

      stirs_at = frames.find_where(poses => poses[zebra] != frames[0][zebra]) else continue
      poses = frames[stirs_at - 1]
      expect (poses[..zebra] + poses[zebra + 1..]).any(
        other => gap_between(poses[zebra], other) < longest_stride
      )
    }
  }
}
