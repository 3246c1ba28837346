// The page stays still under a thumb: only the player's own scrolling moves the board or a button.
import random
import test_tabs { BoundingBox, BrowserTab, css }
import ./flick { Flick }
import ./playing { enter, line_up, open_touch_screen }

with test_tabs

// These have each of the page's layouts, at its tightest and with room to spare.
const windows = [
  (320, 540), (375, 667), (700, 600), (320, 760), (360, 780), (412, 915), (768, 1024), (568, 320),
  (640, 320), (844, 390), (750, 560), (810, 500), (1280, 650),
]

fn layout(tab: BrowserTab) -> List<BoundingBox> {
  tab.bounding_boxes(css("html, .board, .buttons button, .roster"))
}

// The first two have the longest readings.
fn aims() -> List<Flick> {
  var rng = random.new(1)
  drawn = List.filled_by(4, _ => Flick {
    direction: rng.between(-900, 900),
    strength: rng.between(0, 1000),
    spin: rng.between(-360, 360),
  })

  [-1, 1].map(way => Flick { direction: 900 * way, strength: 1000, spin: 360 * way }) + drawn
}

test "no aim moves anything, or has a reading that's cut short" {
  set_time_limit(3m)
  tab = open_touch_screen()
  enter(tab, "The River Room")
  var opening = Map<(Int, Int), List<BoundingBox>>()
  for flick in [Flick {}] + aims() {
    line_up(tab, flick)
    for (width, height) in windows {
      tab.resize(width, height)
      now = layout(tab)
      expect (flick, width, height, now)
        == (flick, width, height, opening.get_or_insert((width, height), now))
      expect not tab.overflows_horizontally(css(".slider, .reading"))
    }
  }
}
