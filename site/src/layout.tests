// Where layout.css puts each part, and that play doesn't move it.
import random
import test_tabs { BoundingBox, BrowserTab, becomes_true, css, wait }
import ./flick { Flick }
import ./hands { Hand, middle_of, part_boxes, scroll, scroll_to_end, scrolled, tight_windows }
import ./helpers { random_flick }
import ./playing {
  caption, crowd_in, enter, every_title, flick_zola, inspections, line_up, line_up_zola, make,
  open_game, open_touch_screen, play_in, play_with_errors, readings, river_flicks, roster,
  skip_to_result, zolas_flick,
}
import ./tour { river_room }

with test_tabs

type Layout = wide | sideways | tall | short

fn layout_of(tab: BrowserTab) -> Layout {
  [board, caption_box, close_up, sliders] = [".board", ".caption", ".close-up", "fieldset"].map(
    selector => tab.bounding_box(css(selector))
  ) else panic("there are four parts")
  if sliders.x > board.x + board.width {
    if close_up.y + close_up.height < sliders.y { :wide } else { :sideways }
  } else {
    if caption_box.y < close_up.y { :tall } else { :short }
  }
}

// Each row has the windows on either side of one of layout.css's lengths.
const neighbors: List<(Int, Int, Layout)> = [
  (801, 600, :wide), (800, 600, :sideways),
  (900, 481, :wide), (900, 480, :sideways),
  (705, 600, :sideways), (704, 600, :short),
  (640, 539, :sideways), (640, 540, :short),
  (432, 753, :tall), (432, 752, :short), (433, 753, :short),
  (800, 897, :tall), (800, 896, :short), (801, 897, :short),
  (801, 929, :tall), (801, 928, :short),
  (1001, 1000, :wide), (1000, 1000, :tall),
]

test "each window gets its layout" {
  set_time_limit(2m)
  tab = open_game()
  for (width, height, layout) in neighbors {
    tab.resize(width, height)
    expect (width, height, layout_of(tab)) == (width, height, layout)
  }
}

fn expect_to_fit(tab: BrowserTab, target: Str, width: Int, height: Int) {
  box = tab.bounding_box(target)
  is_in_view = box.x >= 0.0
    and box.x + box.width <= F64(width)
    and box.y >= 0.0
    and box.y + box.height <= F64(height)
  expect (target, width, height, is_in_view) == (target, width, height, true)
}

fn expect_in_view(tab: BrowserTab, width: Int, height: Int) {
  expect not tab.overflows_horizontally(css("html"))
  for target in [css(".board"), css(".close-up"), "Flick", css(".take-back")] {
    expect_to_fit(tab, target, width, height)
  }
}

test "on a small screen, the board, the close-up, Flick and Take back are in view, in each gallery" {
  set_time_limit(2m)
  tab = open_game()
  enter(tab, each(every_title))
  for _ in 0..2 {
    for (width, height) in [
      (320, 540), (320, 568), (568, 320), (800, 500), (800, 600), (375, 553),
    ] {
      tab.resize(width, height)
      expect_in_view(tab, width, height)
    }

    expect tab.bounding_box(css(".board")).width >= 363.0
    tab.press("f")
    wait(2s)
  }
}

test "on the smallest screens they're in view with a counterclockwise spin, which reads in full" {
  set_time_limit(2m)
  tab = open_touch_screen()
  enter(tab, each("The River Room", "Midnight"))
  for width in [568, 640] {
    tab.resize(width, 320)
    for flick in [
      Flick { direction: 139, strength: 593, spin: -179 },
      Flick { direction: -900, strength: 1000, spin: -360 },
    ] {
      line_up(tab, flick)
      expect_in_view(tab, width, 320)
      expect readings(tab)[2] == "{-flick.spin}° counterclockwise"
      expect not tab.overflows_horizontally(css(".slider, .reading"))
    }
  }
}

// These have each length at which the layout changes, and its neighbor across the change.
const widths = [320, 360, 401, 432, 433, 540, 567, 568, 640, 704, 705, 800, 801, 1024, 1920]
const heights = [320, 360, 480, 481, 539, 540, 600, 667, 752, 753, 896, 897, 928, 929, 1180]

const common_windows = [(360, 700), (844, 390), (820, 1180), (1280, 650), (1920, 1080)]

fn windows() -> List<(Int, Int)> {
  var rng = random.new(1)
  listed = widths.flat_map(width => heights.map(height => (width, height)))
  drawn = List.filled_by(60, _ => (rng.between(320, 1000), rng.between(320, 1000)))
  (listed + drawn + common_windows).filter(((width, height)) => width >= 568 or height >= 540)
}

// The Foyer has the longest motto. In The Whirlpools, the caption tells of three nudges. A touch
// screen has larger buttons.
test "in any window that's large enough they're in view, and an upright one has a wide board" {
  set_time_limit(5m)
  (title, flicks) = each(("The Foyer", 0), ("The Whirlpools", 4))
  tab = if each(false, true) { open_touch_screen() } else { open_game() }
  enter(tab, title)
  for _ in 0..flicks { crowd_in(tab) }
  expect flicks == 0 or caption(tab).split_text("nudged").list().size == 4
  for (width, height) in windows() {
    tab.resize(width, height)
    expect_in_view(tab, width, height)
    if width > height { continue }
    expect tab.bounding_box(css(".board")).width
      .is_near(min(F64(width - 12), 0.72 * F64(height)), 0.1)
  }
}

test "while the lion is on its way, Take back is in view and large enough for a finger" {
  set_time_limit(2m)
  tab = open_touch_screen()
  enter(tab, "The Whirlpools")
  for _ in 0..5 { crowd_in(tab) }
  for (width, height) in [(320, 540), (567, 540), (568, 320), (390, 760), (540, 900), (800, 500)] {
    tab.resize(width, height)
    expect_to_fit(tab, css(".take-back"), width, height)
    expect tab.bounding_box(css(".take-back")).height >= 44.0
  }

  tab.tap("Take back (1 left)")
  expect caption(tab) == "Zinnia's flick was taken back."
}

test "they're in view again when a round begins from a result that was scrolled to" {
  set_time_limit(2m)
  (width, height) = each((320, 540), (568, 320))
  tab = open_game()
  tab.resize(width, height)
  play_with_errors(tab, [0, 0, 0])
  skip_to_result(tab)
  tab.click("Show the perfect spots")
  tab.click(each("Try again", "Next gallery"))
  expect_in_view(tab, width, height)
}

// The first two have the longest readings.
fn aims() -> List<Flick> {
  var rng = random.new(1)
  drawn = List.filled_by(4, _ => random_flick(edit rng))
  [-1, 1].map(way => Flick { direction: 900 * way, strength: 1000, spin: 360 * way }) + drawn
}

test "no aim moves anything, or has a reading that's cut short" {
  set_time_limit(3m)
  tab = open_touch_screen()
  enter(tab, "The River Room")
  var opening = Map<(Int, Int), List<BoundingBox>>()
  for flick in [Flick {}] + aims() {
    line_up(tab, flick)
    for (width, height) in tight_windows {
      tab.resize(width, height)
      now = part_boxes(tab)
      expect (flick, width, height, now)
        == (flick, width, height, opening.get_or_insert((width, height), now))
      expect not tab.overflows_horizontally(css(".slider, .reading"))
    }
  }
}

// Does something at the end of the page, where the least change to its length would scroll it.
fn expect_still(tab: BrowserTab, steps: fn()) {
  scroll(tab, 2000.0)
  before = tab.bounding_box(css(".take-back"))
  always(() => tab.bounding_box(css(".take-back")) == before, steps)
}

test "Take back never moves, from a round's first flick to the lion's first inspection and past it" {
  set_time_limit(2m)
  (width, height) = each(tight_windows)
  tab = Hand.finger.open(width, height)
  enter(tab, "The Whirlpools")
  expect_still(tab, () => tab.press("p"))
  for _ in 0..5 { expect_still(tab, () => crowd_in(tab)) }
  expect_still(tab, () => tab.press("u"))
  expect_still(tab, () => {
    tab.press("f")
    wait(8s)
  })

  expect inspections(tab)[0].ends_with("was spotted")

  // The report has no room of its own, so it has to fit in what it covers.
  report = tab.bounding_box(css(".report"))
  for part in tab.bounding_boxes(css(".report > *")) {
    expect report.y <= part.y <= report.y + report.height - part.height
  }

  for other in tab.bounding_boxes(css(".board, .caption, .buttons, .roster")) {
    expect not other.overlaps(report)
  }

  expect not tab.overflows_horizontally(css(".report"))
}

test "on a phone that's sideways and scrolled, Take back stays in reach as the last flick lands" {
  set_time_limit(2m)
  (width, height) = each((844, 390), (667, 375), (568, 320), (932, 430))
  tab = Hand.finger.open(width, height)
  line_up_zola(tab)
  scroll_to_end(tab)
  was_at = middle_of(tab.bounding_box("Take back (1 left)"))
  flick_zola(tab)
  box = tab.bounding_box("Take back (1 left)")
  expect 0.0 <= box.y <= F64(height) - box.height
  Hand.finger.tap(tab, :window(was_at))
  expect roster(tab)[2] == "up now" and readings(tab) == zolas_flick

  flick_zola(tab)
  tab.tap("Skip to the result")
  expect tab.is_visible("Fooled once")
}

test "the report covers the sliders, and the close-up unless that's beside the buttons" {
  set_time_limit(2m)
  (hand, width, height, shows_close_up) = each(
    (Hand.finger, 375, 667, true),
    (Hand.finger, 390, 844, false),
    (Hand.finger, 844, 390, false),
    (Hand.mouse, 1280, 800, false),
  )
  tab = hand.open(width, height)
  _ = play_in(tab, river_room, river_flicks[..2])
  expect tab.is_visible(css(".slider")) and tab.is_visible(css(".close-up"))
  make(tab, river_flicks[2])
  expect not tab.is_visible(css(".slider")) and tab.is_visible(css(".close-up")) == shows_close_up

  // On a phone the page is longer than the window, and the arrow keys go back to scrolling it.
  scroll(tab, -2000.0)
  tab.press("down")
  expect becomes_true(1s, () => scrolled(tab) > 0.0) == (hand == :finger)
}
