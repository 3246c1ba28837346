import test_tabs { css, wait }
import ./geometry { Vector }
import ./playing {
  ghost_of, line_up, make, open_game, perfect_flicks, placement, play_in, points_in, pose_of,
  readings, river_flicks, roster, tile_of,
}
import ./tour { foyer, river_room }

with test_tabs

test "the sliders move the ghost, and the zebra stops just where the ghost was" {
  tab = open_game()
  expect readings(tab) == ["straight ahead", "30.0%", "none"]
  line_up(tab, Flick { direction: -300, strength: 400, spin: -90 })
  expect readings(tab) == ["30.0° left", "40.0%", "90° counterclockwise"]
  expect placement(tab, ".ghost-tile") == "translate(400 433.59) rotate(-90)"
  expect tab.attribute(css(".close-up"), "viewBox") == "288 321.59 224 224"

  tab.click("Flick")
  wait(2s)
  expect placement(tab, ".tile") == "translate(400 433.59) rotate(-90)"
  expect tab.attribute(css(".waiting .coat"), "href") == "#coat-1"
  expect readings(tab) == ["straight ahead", "30.0%", "none"]
}

test "nothing can be flicked during a slide, and the roster waits for it to end" {
  tab = open_game()
  line_up(tab, perfect_flicks(foyer)[0])
  tab.click("Flick")
  wait(500ms)
  expect tab.is_disabled("Flick") and tab.is_disabled("Spin")
  expect roster(tab) == ["up now", "waiting", "waiting"]
  wait(2s)
  expect roster(tab) == ["100%", "up now", "waiting"]
  expect tab.count(css(".tile .edge.good")) == 1
}

test "the forecast shows a nudge, and the nudge comes true" {
  tab = open_game()
  make(tab, Flick { strength: 350 })
  line_up(tab, Flick { strength: 50, direction: 900 })
  expect tab.count(css(".ghost-tile")) == 1 and tab.count(css(".bump")) == 0

  line_up(tab, Flick { strength: 400 })
  expect tab.count(css(".ghost-tile")) == 2 and tab.count(css(".bump")) > 0
  trail = points_in(tab.attribute(css(".trail.casing"), "d") else "")
  ghost = pose_of(tab, ghost_of(1))
  expect trail[0] == Vector { x: 600.0, y: 780.0 }
  expect trail[trail.size - 1].distance_to(ghost.position) < 0.5
  foreseen = placement(tab, ghost_of(0))
  expect foreseen != placement(tab, ".tile")
  tab.click("Flick")
  wait(2s)
  expect placement(tab, tile_of(0)) == foreseen
}

test "a flick with no strength leaves the zebra on the start, and the next starts beside it" {
  tab = open_game()
  make(tab, Flick { strength: 0 })
  expect placement(tab, ".tile") == "translate(600 780) rotate(0)"
  expect placement(tab, ".waiting") != placement(tab, ".tile")
}

test "starting over puts the aim back" {
  tab = open_game()
  line_up(tab, Flick { direction: 100, strength: 700, spin: 45 })
  tab.click("Start over")
  expect readings(tab) == ["straight ahead", "30.0%", "none"]
}

test "after a bounce, the close-up and the ghost show where the zebra stops, and not its target" {
  tab = open_game()
  line_up(tab, Flick { direction: 700, strength: 900, spin: 30 })
  foreseen = placement(tab, ".ghost-tile")
  expect placement(tab, ".close-up > g") == foreseen
  expect tab.count(css(".bump")) > 0 and placement(tab, ".ring") == "translate(1445.72 472.18)"
  tab.click("Flick")
  wait(500ms)
  expect placement(tab, ".close-up > g") == placement(tab, ".tile")
  wait(2s)
  expect placement(tab, ".tile") == foreseen
  expect tab.attribute(css(".close-up .coat"), "href") == "#coat-1"
}

test "beside a wall, the close-up shows the wall" {
  tab = open_game()
  line_up(tab, Flick { strength: 712, spin: 180 })
  expect tab.count(css(".close-up .wall")) == 1
}

// Other tests have 10 frames a second.
test "a slide takes as long at any frame rate" {
  tab = open_game()
  tab.set_frame_rate(each(10, 20, 60))
  line_up(tab, Flick { strength: 280 })
  tab.click("Flick")
  wait(900ms)
  expect roster(tab)[0] == "up now"
  wait(400ms)
  expect roster(tab)[1] == "up now"
}

test "while the lion is on its way, Flick and Peek show and do nothing" {
  tab = open_game()
  _ = play_in(tab, river_room, river_flicks)
  for (button, key) in [("Flick", "f"), ("Peek (2 left)", "p")] {
    expect tab.is_visible(button) and tab.is_disabled(button)
    tab.press_in(button, "enter")
    tab.press(key)
  }

  wait(500ms)
  expect roster(tab) == ["100%", "54%", "40%"] and tab.is_visible("Peek (2 left)")
}
