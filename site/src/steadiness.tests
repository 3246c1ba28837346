// The page stays still under a thumb: only the player's own scrolling moves the board or a button.
import random
import test_tabs { BoundingBox, BrowserTab, css, wait }
import ./flick { Flick }
import ./geometry { Vector }
import ./playing { Hand, enter, line_up, middle_of, open_touch_screen, readings, scroll_to_end }

with test_tabs

// These have each of the page's layouts, at its tightest and with room to spare.
const windows = [
  (320, 540), (375, 667), (700, 600), (320, 760), (360, 780), (412, 915), (768, 1024), (568, 320),
  (640, 320), (844, 390), (750, 560), (810, 500), (1280, 650),
]

fn layout(tab: BrowserTab) -> List<BoundingBox> {
  tab.bounding_boxes(css("html, .board, .buttons button, .roster"))
}

// The first two have the longest readings.
fn aims() -> List<Flick> {
  var rng = random.new(1)
  drawn = List.filled_by(4, _ => Flick {
    direction: rng.between(-900, 900),
    strength: rng.between(0, 1000),
    spin: rng.between(-360, 360),
  })

  [-1, 1].map(way => Flick { direction: 900 * way, strength: 1000, spin: 360 * way }) + drawn
}

test "no aim moves anything, or has a reading that's cut short" {
  set_time_limit(3m)
  tab = open_touch_screen()
  enter(tab, "The River Room")
  var opening = Map<(Int, Int), List<BoundingBox>>()
  for flick in [Flick {}] + aims() {
    line_up(tab, flick)
    for (width, height) in windows {
      tab.resize(width, height)
      now = layout(tab)
      expect (flick, width, height, now)
        == (flick, width, height, opening.get_or_insert((width, height), now))
      expect not tab.overflows_horizontally(css(".slider, .reading"))
    }
  }
}

// Pulls the zebra back in twelve even moves. Returns the flick, which a take-back lines up.
fn pull(tab: BrowserTab, hand: Hand, distance: Vector) -> List<Text> {
  (board, from) = (tab.bounding_box(css(".board")), middle_of(tab.bounding_box(css(".mat"))))
  hand.press(tab, from)
  for move in 1..=12 {
    hand.move_to(tab, from + distance * (F64(move) / 12.0))
    expect tab.bounding_box(css(".board")) == board
  }

  hand.lift(tab)
  wait(2200ms)
  tab.press("u")
  expect tab.is_visible("Take back (0 left)")
  readings(tab)
}

const toward_the_sleeper = Vector { x: 21.0, y: 23.0 }

test "on a phone that's scrolled to the end, a pull flicks the way that it points" {
  set_time_limit(2m)
  tab = Hand.finger.open(360, 780)
  enter(tab, "The Dormitory")
  scroll_to_end(tab)
  expect pull(tab, :finger, toward_the_sleeper) == ["42.4° left", "67.0%", "none"]
  tab.click("Start over")
  scroll_to_end(tab)
  expect pull(tab, :finger, Vector { y: 30.0 }) == ["straight ahead", "64.6%", "none"]
}

test "a pull makes the same flick at the end of the page as at its top" {
  set_time_limit(2m)
  (hand, width, height, title) = each(
    (Hand.finger, 375, 667, "The Dormitory"),
    (Hand.finger, 844, 390, "The Dormitory"),
    (Hand.mouse, 683, 328, "The Dormitory"),
    (Hand.finger, 360, 780, "The Night Nursery"),
  )
  tab = hand.open(width, height)
  enter(tab, title)
  tab.press("p")
  at_the_top = pull(tab, hand, toward_the_sleeper)
  tab.click("Start over")
  tab.press("p")
  scroll_to_end(tab)
  expect pull(tab, hand, toward_the_sleeper) == at_the_top
}
