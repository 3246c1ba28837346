import ./daily { of_the_day }
import ./floor
import ./helpers { expect_no_overlaps }
import ./round { Round }
import ./search { has_upright_stripes, spare_flicks }
import ./tour { foyer, palm_court, thumbprint, tour, whirlpools }

fn expect_a_perfect_round(gallery: Gallery) {
  round = gallery.puzzle().perfect_round()
  expect round.poses.size == gallery.zebras
  for i in 0..gallery.zebras { expect round.sighting(i).mismatch() == 0 }
  expect round.stars() == 3
}

// None of the searches gave up.
fn expect_a_full_gallery(gallery: Gallery) {
  puzzle = gallery.puzzle()
  expect puzzle.room.benches.size == gallery.benches
    and puzzle.room.planters.size == gallery.planters

  // round.tests shows that this much always leaves a place to start.
  expect puzzle.room.planters.size <= 2 and puzzle.room.planters.all(pot => pot.radius <= 42.0)
  expect puzzle.room.floor.edges.any(edge => edge >= floor.span)
  expect puzzle.herd.all(zebra => has_upright_stripes(puzzle.room, zebra.home))
  expect_no_overlaps(puzzle.herd.map(zebra => zebra.home), puzzle.room.planters)
}

test "every gallery of the tour is complete, and can be played perfectly" {
  gallery = each(tour)
  expect_a_full_gallery(gallery)
  expect_a_perfect_round(gallery)
}

type Month = Int where 1 <= it <= 12
type Day = Int where 1 <= it <= 31

test "so is any day's" (year: u16, month: Month, day: Day) {
  expect_a_full_gallery(of_the_day(year, month, day))
  expect_a_perfect_round(of_the_day(year, month, day))
}

test "a floor that no pretty coat can be copied from still gets a herd, which can be hidden" {
  gallery = Gallery { ..thumbprint, style: Style { band_width: 400.0 } }
  expect gallery.puzzle().perfect_flicks == spare_flicks
  expect_a_perfect_round(gallery)
}

test "furniture that there's no space for is left out, and a floor of no width is still laid" {
  expect 2 <= Gallery { ..foyer, benches: 50 }.room().benches.size <= 12
  expect Gallery { ..foyer, style: Style { band_width: 0.0 } }.room().floor.edges.size == 1000
}

// Saved scores and each day's players rely on these staying as they are.
test "the tour and the daily galleries keep their herds" {
  last_flicks = (tour + [of_the_day(2027, 1, 8), of_the_day(2036, 7, 12)]).map(gallery => {
    flick = gallery.puzzle().perfect_flicks[gallery.flick_count() - 1]
    (flick.direction, flick.strength, flick.spin)
  })

  expect last_flicks == [
    (-256, 330, 5), (-100, 408, 167), (432, 353, 61), (271, 506, 21), (-554, 562, 36),
    (735, 491, -11), (750, 437, 17), (421, 708, -34), (596, 549, -112), (-428, 296, -17),
    (-423, 618, 119), (12, 376, -124), (-683, 434, -141),
  ]
}

test "a gallery is the same each time, and each day has its own" {
  expect of_the_day(2027, 1, 8).puzzle() == of_the_day(2027, 1, 8).puzzle()
  expect of_the_day(2027, 1, 8).room() != of_the_day(2027, 1, 9).room()
}

// The Palm Court has the most planters, but only four zebras of its own.
const five_in_the_palm_court = Puzzle { ..whirlpools.puzzle(), room: palm_court.room() }

test "five wild flicks among the planters leave nothing overlapping" (flicks: [Flick; 5]) {
  var round = Round(five_in_the_palm_court)
  for flick in flicks { _ = round.flick(flick) }
  expect_no_overlaps(round.poses, five_in_the_palm_court.room.planters)
}
