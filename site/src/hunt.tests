import test_tabs { becomes_true, css, role, wait }
import ./flick { Flick }
import ./floor { bounds }
import ./geometry { Vector }
import ./playing {
  inspections, numbers_in, open_game, placement, play_in, play_with_errors, points_in, pose_of,
  roster, skip_to_result, tile_of,
}
import ./svg
import ./tile { rim }
import ./tour { closing_time, foyer }

with test_tabs

test "the lion walks to the worst zebra first, and leaves after three inspections" {
  tab = open_game()
  play_with_errors(tab, [3, 90, 0])
  expect inspections(tab)[2] == "Still to come"
  for (zebra, remark) in [(1, "ROAR!"), (0, "Just floor."), (2, "Just floor.")] {
    expect becomes_true(10s, () => tab.is_visible("sniff sniff…"))
    expect pose_of(tab, ".lion").position.distance_to(foyer.puzzle().herd[zebra].home.position)
      < 175.0
    expect becomes_true(2s, () => tab.is_visible(remark))
  }

  expect becomes_true(10s, () => tab.is_visible("Fooled twice"))
  expect inspections(tab) == ["Ziggy was spotted", "Zuri fooled the lion", "Zola fooled the lion"]
  expect tab.is_visible(role(:img, "2 of 3 stars")) and tab.count(css(".earned")) == 2
  expect tab.count(css(".lion")) == 0 and tab.count(css(".tile.caught")) == 1
  expect placement(tab, "g:has(> .snare)") == placement(tab, ".tile.caught")
}

test "a perfect herd vanishes while the lion is about, and comes out afterward" {
  tab = open_game()
  play_with_errors(tab, [0, 0, 0])
  expect tab.count(css(".tile .edge.unseen")) == 3 and tab.count(css(".tile .eye.shut")) == 3
  skip_to_result(tab)
  expect tab.count(css(".tile .edge.good")) == 3 and tab.is_visible("Not a zebra in sight")
  expect roster(tab) == ["100%", "100%", "100%"] and tab.count(css(".veil, .snare")) == 0
}

test "skipping at any moment gives the same three inspections" {
  tab = open_game()
  play_with_errors(tab, [3, 90, 0])
  wait(each(0s, 3s, 6s, 9s))
  skip_to_result(tab)
  wait(20s)
  expect inspections(tab) == ["Ziggy was spotted", "Zuri fooled the lion", "Zola fooled the lion"]
}

test "trying again clears the floor, and the lion starts afresh" {
  tab = open_game()
  play_with_errors(tab, [90, 90, 90])
  wait(5s)
  skip_to_result(tab)
  expect tab.is_visible("A feast for the lion")
  tab.click("Try again")
  expect tab.count(css(".tile")) == 0 and roster(tab) == ["up now", "waiting", "waiting"]
  play_with_errors(tab, [0, 0, 0])
  expect inspections(tab) == ["Still to come", "Still to come", "Still to come"]
  expect placement(tab, ".lion") == "translate(600 -110) rotate(90)"
}

test "the lion puts its nose in the middle of the longest red mark" {
  tab = open_game()
  play_with_errors(tab, [0, 20, 0])
  expect becomes_true(10s, () => tab.is_visible("sniff sniff…"))
  marks = tab.attribute(css(".seams"), "d") else panic("nothing is marked")
  seams = marks.split('M').list().map(numbers_in)
  longest = seams.max_by(numbers => numbers.size) else panic("there's no seam")
  middle = longest.size / 4 * 2
  spot =
    pose_of(tab, ".tile:has(.seams)").place(Vector { x: longest[middle], y: longest[middle + 1] })
  expect pose_of(tab, ".lion").place(Vector { x: prowl.nose_length }).distance_to(spot) < 0.1
}

// In Closing Time, these leave the worst zebra beside the planter. The next worst is near a wall,
// with a bench over what would have been its longest run of mismatches.
const awkward_flicks = [
  Flick { direction: -300, strength: 600, spin: 120 },
  Flick { direction: -600, strength: 650, spin: -90 },
  Flick { direction: 500, strength: 400, spin: -150 },
  Flick { direction: 800, strength: 450, spin: 90 },
]

// This counts on from every place, and asks the lion nothing.
fn middle_of_longest_run(breaks: [Bool]) -> Int {
  twice_round = breaks + breaks
  lengths = List.filled_by(300, first => twice_round[first..].find(false) else 300)
  longest = lengths.max() else 0
  ((lengths.find(longest) else 0) + longest / 2) % 300
}

test "beside a planter, a bench and a wall, the nose and the red marks are on real mismatches" {
  tab = open_game()
  round = play_in(tab, closing_time, awkward_flicks)
  room = round.puzzle.room
  for zebra in [2, 3, 1] {
    expect becomes_true(10s, () => tab.is_visible("sniff sniff…"))
    (home, pose) = (round.puzzle.herd[zebra].home, round.poses[zebra])
    differs = rim.map(point => {
      room.floor.shade_at(home.place(point)) != room.floor.shade_at(pose.place(point))
    })

    breaks = List.filled_by(300, i => differs[i] and room.is_in_view(pose.place(rim[i])))
    middle = middle_of_longest_run(breaks)
    expect (middle != middle_of_longest_run(differs)) == (zebra == 3)

    stance = pose_of(tab, ".lion")
    expect stance.place(Vector { x: prowl.nose_length }).distance_to(pose.place(rim[middle])) < 0.1
    for part in [stance.position, stance.place(Vector { x: -150.0 })] {
      expect bounds.has(part) and part.distance_to(room.planters[0].center) > 100.0
    }

    expect placement(tab, ".spotlight") == svg.moved_to(pose.position)
    marks = points_in(tab.attribute(css("{tile_of(zebra)} .seams"), "d") else "")
    expect rim.map(point => marks.any(mark => mark.distance_to(point) < 0.01)) == breaks
    expect becomes_true(2s, () => tab.is_visible("ROAR!"))
  }
}
