import ./helpers { expect_no_overlaps }
import ./round { Round }

fn expect_a_perfect_round(gallery: Gallery) {
  var round = Round(gallery.puzzle())
  herd = copy round.puzzle.herd
  expect herd.size == gallery.zebras
  for zebra in herd { _ = round.flick(zebra.perfect_flick) }
  for i in 0..herd.size { expect round.sighting(i).mismatch() == 0 }
  for _ in 0..3 { round.inspect() }
  expect round.stars() == 3
}

test "every gallery of the tour can be played perfectly" {
  expect_a_perfect_round(tour[each(0..tour.size)])
}

type Month = Int where 1 <= it <= 12
type Day = Int where 1 <= it <= 31

test "so can any day's" (year: u16, month: Month, day: Day) {
  expect_a_perfect_round(of_the_day(year, month, day))
}

test "no gallery of the tour is won by leaving the herd near the start" {
  var round = Round(tour[each(0..tour.size)].puzzle())
  while round.flick(Flick {}) is not none {}
  for _ in 0..3 { round.inspect() }
  expect round.stars() == 0
}

test "a gallery is the same each time, and each day has its own" {
  expect of_the_day(2027, 1, 8).puzzle() == of_the_day(2027, 1, 8).puzzle()
  expect of_the_day(2027, 1, 8).room() != of_the_day(2027, 1, 9).room()
}

expect Set.of(tour.map(gallery => gallery.id)).size == tour.size

const palm_court = Puzzle { ..tour[5].puzzle(), room: tour[4].room() }

test "five wild flicks among the planters leave nothing overlapping" (flicks: [Flick; 5]) {
  var round = Round(palm_court)
  for flick in flicks { _ = round.flick(flick) }
  expect_no_overlaps(round.poses, palm_court.room.planters)
}
