import math { pi }
import ./geometry { Area }
import ./helpers { at, striped }

const home = at(600.0, 400.0)

test "a zebra is hidden wherever the stripes carry on, and not only at home" {
  for pose in [home, at(600.0, 650.0), at(680.0, 400.0)] {
    sighting = look(striped, home, pose)
    expect sighting.percent_hidden() == 100 and sighting.most_obvious_place() is none
  }
}

test "a zebra that's out by one stripe breaks all the way round" {
  sighting = look(striped, home, at(620.0, 400.0))
  expect sighting.mismatch() == rim_size and sighting.percent_hidden() == 0
  expect sighting.seams().map(seam => seam.points()) == [rim]
}

test "about half the outline breaks if a zebra lies across the stripes" {
  expect 40 <= look(striped, home, Pose { ..home, angle: pi / 2.0 }).percent_hidden() <= 60
}

test "the lion can't see under a bench" {
  over_the_rump = Area { left: 0.0, top: 0.0, right: 620.0, bottom: 900.0 }
  sighting = look(Room { ..striped, benches: [over_the_rump] }, home, at(620.0, 400.0))
  expect sighting.breaks == rim.map(point => point.x > 0.0)
}

fn broken_at(places: [Int]) -> Sighting {
  Sighting { breaks: List.filled_by(rim_size, i => places.has(i)) }
}

test "one break is enough to lose the hundredth percent" {
  expect broken_at([7]).percent_hidden() == 99
}

test "the lion goes to the middle of the longest seam, even one that crosses the muzzle" {
  sighting = broken_at([0, 1, 50, 51, 52, 53, 297, 298, 299])
  expect sighting.seams().map(seam => seam.size) == [4, 5]
  expect sighting.most_obvious_place() == rim[299]
}

test "the worst comes first, and a tie goes to the earlier zebra" {
  mismatches = [5, 90, 5, 40]
  expect next_suspect(mismatches, []) == 1
  expect next_suspect(mismatches, [1]) == 3
  expect next_suspect(mismatches, [1, 3]) == 0
  expect next_suspect([], []) is none
}

test "a seam that begins or ends at the rim's first place is found once, and whole" {
  expect broken_at([0, 1, 2, 7]).seams() == [Run { first: 0, size: 3 }, Run { first: 7, size: 1 }]
  expect broken_at([298, 299]).seams().map(seam => seam.points()) == [[rim[298], rim[299]]]
  expect broken_at([299, 0]).seams().map(seam => seam.points()) == [[rim[299], rim[0]]]
}
