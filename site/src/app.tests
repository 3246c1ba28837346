import random
import test_tabs { BrowserTab, becomes_true, css, open_tab, wait }
import ./flick { Flick }
import ./playing {
  caption, crowd_in, enter, every_title, inspections, line_up, make, open_game, open_touch_screen,
  play_with_errors, readings, reload, skip_to_result, visit_game,
}

with test_tabs

test "the page opens on the first gallery, with a zebra waiting" {
  tab = open_tab("/")
  expect tab.title() == "Hide the Zebra" and tab.is_visible("The Foyer")
  expect tab.attribute(css(".waiting"), "transform") == "translate(600 780) rotate(0)"
  expect tab.attribute(css(".waiting .coat"), "href") == "#coat-0"
}

test "README.md's first round wins three stars in The Foyer" {
  tab = open_game()
  make(tab, Flick { direction: -290, strength: 580, spin: 32 })
  expect caption(tab) == "Zuri blends in, at 85% hidden."
  make(tab, Flick { direction: 180, strength: 650, spin: 64 })
  make(tab, Flick { direction: -260, strength: 330, spin: 5 })
  expect caption(tab) == "Zola blends in, at 92% hidden. Hush! Here comes the lion."
  expect becomes_true(30s, () => tab.is_visible("Not a zebra in sight"))
  expect inspections(tab)
    == ["Zuri fooled the lion", "Zola fooled the lion", "Ziggy fooled the lion"]
  expect caption(tab) == "3 of 3 zebras got away. On average, the herd was 90% hidden."
}

test "the sound stays off after a reload" {
  tab = open_tab("/")
  tab.click("Turn the sound off")
  reload(tab)
  tab.click("Turn the sound on")
  expect tab.is_visible("Turn the sound off")
}

test "keys that are pressed while the help is open don't reach the game" {
  tab = open_tab("/")
  tab.click("How to play")
  expect tab.is_visible("Spin clockwise")
  tab.press("f")
  tab.press("escape")
  expect not tab.is_visible("Spin clockwise") and tab.count(css(".tile")) == 0
  tab.press("f")
  expect tab.count(css(".tile")) == 1
}

test "clicking and typing at random breaks nothing" {
  set_time_limit(2m)
  tab = visit_game()
  tab.run_random_steps(60)
}

test "a round with bumps and a roar plays through with the sound on" {
  set_time_limit(2m)
  tab = visit_game()
  for _ in 0..3 { make(tab, Flick { strength: 600 }) }
  wait(7s)
  expect inspections(tab)[0].ends_with("was spotted") and tab.browser_messages().is_empty()
}

test "the board and the Flick button both fit on the screen" {
  (width, height) = each((360, 700), (844, 390), (820, 1180), (1280, 650), (1920, 1080))
  tab = open_game()
  tab.resize(width, height)
  expect not tab.overflows_horizontally(css("html"))
  for target in [css(".board"), "Flick"] {
    box = tab.bounding_box(target)
    expect box.x >= 0.0 and box.y >= 0.0 and box.y + box.height <= F64(height)
  }
}

fn expect_to_fit(tab: BrowserTab, target: Str, width: Int, height: Int) {
  box = tab.bounding_box(target)
  is_in_view = box.x >= 0.0
    and box.x + box.width <= F64(width)
    and box.y >= 0.0
    and box.y + box.height <= F64(height)
  expect (target, width, height, is_in_view) == (target, width, height, true)
}

fn expect_in_view(tab: BrowserTab, width: Int, height: Int) {
  expect not tab.overflows_horizontally(css("html"))
  for target in [css(".board"), css(".close-up"), "Flick", css(".take-back")] {
    expect_to_fit(tab, target, width, height)
  }
}

test "on a small screen, the board, the close-up, Flick and Take back are in view, in each gallery" {
  set_time_limit(2m)
  tab = open_game()
  enter(tab, each(every_title))
  for _ in 0..2 {
    for (width, height) in [
      (320, 540), (320, 568), (568, 320), (800, 500), (800, 600), (375, 553),
    ] {
      tab.resize(width, height)
      expect_in_view(tab, width, height)
    }

    expect tab.bounding_box(css(".board")).width >= 363.0
    tab.press("f")
    wait(2s)
  }
}

test "on the smallest screens they're in view with a counterclockwise spin, which reads in full" {
  set_time_limit(2m)
  tab = open_touch_screen()
  enter(tab, each("The River Room", "Midnight"))
  for width in [568, 640] {
    tab.resize(width, 320)
    for flick in [
      Flick { direction: 139, strength: 593, spin: -179 },
      Flick { direction: -900, strength: 1000, spin: -360 },
    ] {
      line_up(tab, flick)
      expect_in_view(tab, width, 320)
      expect readings(tab)[2] == "{-flick.spin}° counterclockwise"
      expect not tab.overflows_horizontally(css(".slider, .reading"))
    }
  }
}

// These have each length at which the layout changes, and its neighbor across the change.
const widths = [320, 360, 401, 432, 433, 540, 567, 568, 640, 704, 705, 800, 801, 1024, 1920]
const heights = [320, 360, 480, 481, 539, 540, 600, 667, 752, 753, 896, 897, 928, 929, 1180]

fn windows() -> List<(Int, Int)> {
  var rng = random.new(1)
  listed = widths.flat_map(width => heights.map(height => (width, height)))
  drawn = List.filled_by(60, _ => (rng.between(320, 1000), rng.between(320, 1000)))
  (listed + drawn).filter(((width, height)) => width >= 568 or height >= 540)
}

// The Foyer has the longest motto. In The Whirlpools, the caption tells of three nudges. A touch
// screen has larger buttons.
test "in any window that's large enough they're in view, and an upright one has a wide board" {
  set_time_limit(5m)
  (title, flicks) = each(("The Foyer", 0), ("The Whirlpools", 4))
  tab = if each(false, true) { open_touch_screen() } else { open_game() }
  enter(tab, title)
  for _ in 0..flicks { crowd_in(tab) }

  expect flicks == 0 or caption(tab).split_text("nudged").list().size == 4
  for (width, height) in windows() {
    tab.resize(width, height)
    expect_in_view(tab, width, height)
    if width > height { continue }
    expect tab.bounding_box(css(".board")).width
      .is_near(min(F64(width - 12), 0.72 * F64(height)), 0.1)
  }
}

test "while the lion is on its way, Take back is in view and large enough for a finger" {
  set_time_limit(2m)
  tab = open_touch_screen()
  enter(tab, "The Whirlpools")
  for _ in 0..5 { crowd_in(tab) }

  for (width, height) in [(320, 540), (567, 540), (568, 320), (390, 760), (540, 900), (800, 500)] {
    tab.resize(width, height)
    expect_to_fit(tab, css(".take-back"), width, height)
    expect tab.bounding_box(css(".take-back")).height >= 44.0
  }

  tab.tap("Take back (1 left)")
  expect caption(tab) == "Zinnia's flick was taken back."
}

test "they're in view again when a round begins from a result that was scrolled to" {
  set_time_limit(2m)
  (width, height) = each((320, 540), (568, 320))
  tab = open_game()
  tab.resize(width, height)
  play_with_errors(tab, [0, 0, 0])
  skip_to_result(tab)
  tab.click("Show the perfect spots")
  tab.click(each("Try again", "Next gallery"))
  expect_in_view(tab, width, height)
}
