import random
import test_tabs { BrowserTab, css, wait }
import ./flick { Flick }
import ./hands { Hand, floor_at }
import ./helpers { is_inside, random_flick }
import ./playing {
  enter, ghost_of, line_up, make, numbers_in, open_game, open_touch_screen, placement, pose_of,
  readings, roster,
}
import ./tile
import ./wording

with test_tabs

const untouched: List<Text> = ["straight ahead", "30.0%", "none"]

test "a click on the floor moves the ghost there, and the ring spins it" {
  tab = open_game()
  Hand.mouse.tap(tab, floor_at(900.0, 380.0))
  expect readings(tab) == ["36.9° right", "50.0%", "none"]

  Hand.mouse.drag(tab, floor_at(1040.2, 380.2), floor_at(900.2, 520.2))
  expect readings(tab) == ["36.9° right", "50.0%", "90° clockwise"]
  expect tab.count(css(".tile")) == 0
}

test "the ring's knob spins the ghost, even where it lies over the waiting zebra" {
  tab = open_game()
  tab.type("Strength", "200")
  tab.type("Spin", "90")
  Hand.mouse.drag(tab, floor_at(600.0, 720.0), floor_at(460.0, 720.0))
  expect tab.count(css(".tile")) == 0
  expect readings(tab) == ["straight ahead", "20.0%", "135° clockwise"]
}

test "a press on a ghost that has bounced leaves the aim as it was, by mouse or by finger" {
  tab = open_touch_screen()
  enter(tab, "The River Room")
  line_up(tab, Flick { strength: 1000 })
  middle = pose_of(tab, ".ghost-tile").position
  each(Hand.mouse, Hand.finger).tap(tab, :floor(middle))
  expect readings(tab) == ["straight ahead", "100.0%", "none"] and tab.count(css(".tile")) == 0
}

test "dragging a ghost that has bounced moves the aim by the hand's movement" {
  tab = open_game()
  enter(tab, "The River Room")
  line_up(tab, Flick { direction: 500, strength: 900 })
  middle = pose_of(tab, ".ghost-tile").position
  Hand.mouse.drag(tab, :floor(middle), :floor(middle - Vector { x: 20.0 }))
  expect readings(tab) == ["49.2° right", "88.5%", "none"]
}

fn readings_of(flick: Flick) -> List<Text> {
  [wording.direction(flick), wording.strength(flick), wording.spin(flick)]
}

// The waiting zebra, and the ring's line and knob, are drawn over the ghost.
fn is_covered(tab: BrowserTab, point: Vector, flick: Flick) -> Bool {
  [x, y] = numbers_in(placement(tab, ".ring")) else panic("the ring isn't placed")
  from_middle = point - Vector { x, y }
  point.distance_to(pose_of(tab, ".waiting").position) < 113.0
    or (from_middle.length() - 140.0).abs() < 7.0
    or from_middle.distance_to(Vector { x: 140.0 }.turned(flick.turn())) < 24.0
}

// These are its middle, its muzzle, the tip of its ear, its tail and a hoof.
const ghost_parts = [(0.0, 0.0), (92.0, -26.0), (71.0, -81.0), (-87.0, 20.0), (-66.0, 63.0)].map(
  ((x, y)) => Vector { x, y }
)

expect ghost_parts.all(part => is_inside(part, [tile.outline]))

fn flick_from(seed: Int) -> Flick {
  var rng = random.new(seed)
  random_flick(edit rng)
}

// With planters and a zebra in the way, most flicks bump something. Each takes seconds in Chromium,
// so this draws only a few, and gesture.tests draws many more.
test "wherever a flick leaves the ghost, any part of it can be held, and moves the aim with the hand" {
  set_time_limit(2m)
  flick = each([Flick { strength: 490 }] + List.filled_by(11, flick_from))
  tab = open_game()
  enter(tab, "The Palm Court")
  make(tab, Flick { strength: 450 })
  tuned = flick.adjusted(direction: -12, strength: 15)
  movement = tuned.travel() - flick.travel()
  for part in ghost_parts {
    line_up(tab, flick)
    point = pose_of(tab, ghost_of(1)).place(part)
    if is_covered(tab, point, flick) { continue }
    Hand.mouse.press(tab, :floor(point))
    expect readings(tab) == readings_of(flick)
    Hand.mouse.move_to(tab, :floor(point + movement))
    Hand.mouse.lift(tab)
    expect readings(tab) == readings_of(tuned)
  }
}

test "pulling the zebra back and letting go flicks it" {
  tab = open_game()
  Hand.mouse.pull_back(tab)
  expect tab.count(css(".elastic")) == 1
  Hand.mouse.lift(tab)
  wait(2s)
  expect placement(tab, ".tile") == "translate(600 300) rotate(0)"
}

test "Escape calls off a pull, and puts the aim back" {
  tab = open_game()
  Hand.mouse.pull_back(tab)
  tab.press("escape")
  Hand.mouse.lift(tab)
  wait(2s)
  expect tab.count(css(".tile")) == 0 and readings(tab) == untouched
}

test "a flick by key in the middle of a pull doesn't also flick the next zebra" {
  tab = open_game()
  Hand.mouse.pull_back(tab)
  tab.press("f")
  wait(2s)
  Hand.mouse.lift(tab)
  wait(2s)
  expect tab.count(css(".tile")) == 1 and readings(tab) == untouched
}

test "the floor can't be aimed at during a slide" {
  tab = open_game()
  tab.click("Flick")
  Hand.mouse.press(tab, floor_at(200.0, 200.0))
  tab.press("e")
  tab.press("f")
  wait(2s)
  Hand.mouse.lift(tab)
  expect tab.count(css(".tile")) == 1 and readings(tab) == untouched
}

test "a second finger is ignored, and a touch that's taken away changes nothing" {
  tab = open_touch_screen()
  Hand.finger.press(tab, floor_at(900.0, 380.0))
  tab.finger_down(css("#room"), 200.0, 200.0, finger: 2)
  tab.finger_up(finger: 2)
  expect readings(tab) == ["36.9° right", "50.0%", "none"]
  tab.cancel_touch()
  expect readings(tab) == untouched
}

test "a pull with the mouse goes on when a stray touch is taken away" {
  tab = open_touch_screen()
  Hand.mouse.pull_back(tab)
  Hand.finger.press(tab, floor_at(200.0, 200.0))
  tab.cancel_touch()
  Hand.mouse.lift(tab)
  expect tab.count(css(".tile")) == 1
}

// The finger takes hold of the zebra, the ghost, the ring or the floor. Fired events are the
// mouse's.
test "nothing that another pointer does changes a drag, or ends it" {
  tab = open_touch_screen()
  (x, y) = each((600.0, 780.0), (600.0, 480.0), (740.0, 480.0), (200.0, 200.0))
  Hand.finger.press(tab, floor_at(x, y))
  Hand.finger.move_to(tab, floor_at(x + 30.0, y + 40.0))
  aimed = readings(tab)
  for event in ["pointerdown", "pointermove", "pointerup", "pointercancel"] {
    tab.fire_event(css("#room"), event)
    expect aimed != untouched and readings(tab) == aimed and tab.count(css("#room.dragging")) == 1
  }
}

test "the keys aim and flick" {
  tab = open_game()
  for key in ["shift+left", "right", "shift+up", "down", "shift+q", "e"] { tab.press(key) }
  expect readings(tab) == ["2.8° left", "33.7%", "14° counterclockwise"]
  tab.key_down("e")
  tab.key_repeat("e")
  tab.key_up("e")
  expect readings(tab)[2] == "12° counterclockwise"
  tab.press("f")
  wait(2s)
  expect roster(tab)[1] == "up now"
}

test "an arrow key on a slider moves only that slider" {
  tab = open_game()
  tab.press_in("Spin", "right")
  expect readings(tab) == ["straight ahead", "30.0%", "1° clockwise"]
}

test "leaving for another tab calls off a pull" {
  tab = open_game()
  Hand.mouse.pull_back(tab)
  tab.hide()
  tab.show()
  Hand.mouse.lift(tab)
  expect tab.count(css(".tile")) == 0 and readings(tab) == untouched
}
