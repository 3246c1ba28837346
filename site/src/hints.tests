import test_tabs { BrowserTab, css, role, wait }
import ./geometry { Vector }
import ./hands { Hand, middle_of }
import ./playing {
  caption, enter, line_up, make, open_game, perfect_flicks, placement, play_in, play_with_errors,
  pose_of, roster, skip_to_result, tile_of,
}
import ./svg
import ./tour { dormitory, foyer, midnight, night_nursery, river_room }

with test_tabs

const herd = foyer.puzzle().herd

test "the first gallery chalks each zebra's own spot, and its perfect flick stops there" {
  tab = open_game()
  for zebra in 0..2 {
    chalked = placement(tab, ".chalk-mark")
    make(tab, perfect_flicks(foyer)[zebra])
    expect placement(tab, tile_of(zebra)) == chalked
    expect caption(tab) == "{herd[zebra].name} has vanished completely!"
  }
}

test "after a round, the zebras glide to their perfect spots and back" {
  tab = open_game()
  play_with_errors(tab, [90, 0, 0])
  skip_to_result(tab)
  zuri = tile_of(0)
  stopped_at = placement(tab, zuri)
  tab.click("Show the perfect spots")
  wait(2s)
  expect placement(tab, zuri) == svg.placed_at(herd[0].home) and tab.count(css(".seams")) == 0
  expect tab.count(css(".veil, .snare")) == 0
  tab.click("Show where they stopped")
  wait(2s)
  expect placement(tab, zuri) == stopped_at and tab.count(css(".seams")) == 3
}

test "a new round that's begun in the middle of that glide isn't moved by it" {
  tab = open_game()
  play_with_errors(tab, [90, 0, 0])
  skip_to_result(tab)
  tab.click("Show the perfect spots")
  wait(500ms)
  tab.click("Try again")
  make(tab, Flick {})
  expect placement(tab, ".tile") == "translate(600 480) rotate(0)"
}

test "a peek chalks one zebra's spot, is paid for once, and comes back with a new round" {
  tab = open_game()
  enter(tab, "The River Room")
  expect tab.count(css(".chalk-mark")) == 0
  tab.click("Peek (2 left)")
  tab.press("p")
  expect tab.is_disabled("Peek (1 left)")
  expect placement(tab, ".chalk-mark") == svg.placed_at(river_room.puzzle().herd[0].home)

  make(tab, perfect_flicks(river_room)[0])
  expect tab.count(css(".chalk-mark")) == 0
  tab.press("p")
  make(tab, perfect_flicks(river_room)[1])
  tab.press("p")
  expect tab.count(css(".chalk-mark")) == 0 and tab.is_disabled("Peek (0 left)")

  tab.click("Start over")
  expect tab.is_enabled("Peek (2 left)")
}

test "at closing time the ghost has no stripes, and the close-up has no floor" {
  tab = open_game()
  expect tab.count(css(".ghost-tile .coat")) == 1
    and tab.count(css(".close-up [href='#floor']")) == 1
  enter(tab, "Closing Time")
  expect tab.count(css(".ghost-tile .coat")) == 0
    and tab.count(css(".close-up [href='#floor']")) == 0
}

fn chalk_names(tab: BrowserTab) -> List<Text> { tab.texts(css(".chalk-name")) }

test "sleepers' spots are chalked for free while aiming, and all the chalk is named" {
  tab = open_game()
  expect tab.count(css(".chalk-mark")) == 1 and tab.count(css(".chalk-name, .ring-mark")) == 0
  enter(tab, "Midnight")
  expect chalk_names(tab) == ["Zuri's", "Ziggy's"] and tab.count(css(".chalk-mark")) == 2
  tab.click("Peek (3 left)")
  expect chalk_names(tab) == ["Zuri's", "Ziggy's", "Zola's"]
  for i, zebra in midnight.puzzle().herd[..3] {
    expect tab.count(css(".chalk-mark[transform='{svg.placed_at(zebra.home)}']")) == 1
    expect tab.texts(css(".chalk-name[transform='{svg.moved_to(zebra.home.position)}']"))
      == [chalk_names(tab)[i]]
  }

  tab.click("Flick")
  wait(200ms)
  expect tab.count(css(".chalk-mark, .chalk-name")) == 0
  wait(2s)
  expect chalk_names(tab) == ["Zuri's", "Ziggy's"] and tab.is_enabled("Peek (2 left)")
}

// The Night Nursery asks for 72%.
test "a sleeper has chalk only while it isn't hidden well enough" {
  (error, percent, marks) = each((0, "100%", 0), (30, "72%", 0), (-28, "67%", 1))
  tab = open_game()
  _ = play_in(tab, night_nursery, [perfect_flicks(night_nursery)[0].spun_by(error)])
  expect roster(tab)[0] == percent
  expect tab.count(css(".chalk-mark")) == marks and chalk_names(tab).size == marks
}

test "a sleeper's chalk comes back when it's knocked out of hiding, and not before" {
  tab = open_game()
  _ = play_in(tab, night_nursery, perfect_flicks(night_nursery)[..1])
  line_up(tab, Flick { direction: 400, strength: 900 })
  expect tab.count(css(".chalk-mark, .chalk-name")) == 0
  tab.click("Flick")
  wait(3s)
  expect roster(tab)[0] == "48%" and chalk_names(tab) == ["Zuri's"]
  expect placement(tab, ".chalk-mark") == svg.placed_at(night_nursery.puzzle().herd[0].home)
}

test "of two sleepers, only the one that's nudged home loses its chalk" {
  tab = open_game()
  round = play_in(tab, midnight, perfect_flicks(midnight)[..2])
  expect chalk_names(tab) == ["Ziggy's"]
  expect placement(tab, ".chalk-mark") == svg.placed_at(round.puzzle.herd[1].home)
}

test "the ring has a mark only for a zebra that nudges, and only once its spot is chalked" {
  tab = open_game()
  enter(tab, "Midnight")
  for turn, flick in perfect_flicks(midnight) {
    expect tab.count(css(".ring-mark")) == 0
    tab.press("p")
    expect tab.count(css(".ring-mark")) == [0, 1, 1][turn]
    expect turn == 0
      or placement(tab, ".ring-mark") == svg.placed_at(flick.target(pose_of(tab, ".waiting")))
    make(tab, flick)
  }

  expect tab.count(css(".ring-mark, .chalk-mark, .chalk-name")) == 0
}

test "if its sleeper has been knocked away, a peek chalks the zebra's spot but marks no ring" {
  tab = open_game()
  round = play_in(tab, midnight, [Flick { direction: 400, strength: 900 }])
  expect round.poses[0].position.distance_to(midnight.sleepers[0].bed.position) > 150.0
  tab.click("Peek (3 left)")
  expect tab.is_disabled("Peek (2 left)") and tab.count(css(".ring-mark")) == 0
  expect placement(tab, ".chalk-mark:not(.for-sleeper)") == svg.placed_at(round.puzzle.herd[3].home)
}

test "on the smallest phone, no chalk's name covers the mark for the knob" {
  set_time_limit(2m)
  (gallery, turn) = each((dormitory, 0), (night_nursery, 0), (midnight, 1), (midnight, 2))
  tab = open_game()
  _ = play_in(tab, gallery, perfect_flicks(gallery)[..turn])
  tab.press("p")
  tab.resize(320, 540)
  Vector { x, y } = middle_of(tab.bounding_box(css(".socket")))
  for name in chalk_names(tab) {
    box = tab.bounding_box(css(".chalk-name", text: name))
    expect not (box.x <= x <= box.x + box.width and box.y <= y <= box.y + box.height)
  }
}

test "The Dormitory is won by a mouse that follows the mark and the chalk, even a little shakily" {
  set_time_limit(2m)
  tab = open_game()
  enter(tab, "The Dormitory")
  (slip, knob) = (Vector { x: 1.5, y: 1.5 } * each(0.0, 1.0, -1.0), Vector { x: 140.0 })
  for guide in [".ring-mark", ".chalk-mark:not(.for-sleeper)"] {
    goal = pose_of(tab, guide)
    Hand.mouse.drag(tab, :floor(pose_of(tab, ".movable").position), :floor(goal.position + slip))
    Hand.mouse.drag(tab, :floor(goal.position + slip + knob), :floor(goal.place(knob)))
    tab.click("Flick")
    wait(2200ms)
  }

  skip_to_result(tab)
  expect tab.is_visible(role(:img, "3 of 3 stars"))
}
