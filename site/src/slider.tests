import random
import test_tabs { BrowserTab, css, wait }
import ./geometry { Vector }
import ./hands { Hand, middle_of, scroll, scrolled }
import ./playing { enter, line_up, placement, readings, river_flicks, roster }

with test_tabs

const sliders: List<Text> = ["Direction", "Strength", "Spin"]

// Returns the point of the window that's this share of the way along a slider.
fn along(tab: BrowserTab, slider: Str, share: F64) -> Vector {
  box = tab.bounding_box(slider)
  Vector { x: box.x + box.width * share, y: box.y + box.height / 2.0 }
}

test "a swipe up from a slider only scrolls, and a tap or a drag along it still sets it" {
  set_time_limit(2m)
  (width, height) = each((390, 750), (844, 390))
  tab = Hand.finger.open(width, height)
  enter(tab, "The River Room")
  line_up(tab, river_flicks[0])
  for slider in sliders {
    from = along(tab, slider, 0.8)
    Hand.finger.drag(tab, :window(from), :window(from - Vector { y: 60.0 }))
    expect scrolled(tab) > 0.0
    expect readings(tab) == ["13.9° right", "59.3%", "179° counterclockwise"]
    scroll(tab, -2000.0)
  }

  tab.tap("Flick")
  wait(2200ms)
  expect roster(tab)[0] == "100%"
  (right, left) = (along(tab, "Direction", 0.8), along(tab, "Direction", 0.0))
  Hand.finger.tap(tab, :window(right))
  expect readings(tab)[0].ends_with("° right")
  Hand.finger.drag(tab, :window(right), :window(left))
  expect readings(tab)[0] == "90.0° left"
}

fn lined_up(tab: BrowserTab) -> List<Text> {
  readings(tab) + sliders.map(slider => tab.value(slider)) + [placement(tab, ".ring")]
}

// The slopes run from straight to nearly diagonal.
test "a swipe up or down from anywhere off the board leaves the flick as it was, all the way" {
  set_time_limit(3m)
  (width, height) = each((390, 750), (844, 390), (412, 800))
  tab = Hand.finger.open(width, height)
  enter(tab, "Midnight")
  line_up(tab, river_flicks[0])
  before = lined_up(tab)
  var rng = random.new(width)
  for target in sliders + [css(".slider:first-child .reading"), css(".close-up"), "Flick"] {
    for slope in [0.0, rng.float() - 0.5, if rng.below(2) == 0 { 0.9 } else { -0.9 }] {
      scroll(tab, 25.0 - scrolled(tab))
      box = tab.bounding_box(target)
      from = middle_of(box) + Vector { x: box.width * (rng.float() - 0.5) * 0.5 }
      rise = if rng.below(2) == 0 { min(64.0, from.y - 1.0) } else { -24.0 }
      Hand.finger.press(tab, :window(from))
      expect lined_up(tab) == before
      Hand.finger.move_to(tab, :window(from + Vector { x: rise * slope, y: -rise }))
      expect lined_up(tab) == before
      Hand.finger.lift(tab)
      expect lined_up(tab) == before and scrolled(tab) != 25.0
    }
  }

  tab.press_in("Spin", "right")
  expect readings(tab)[2] == "178° counterclockwise"
}

test "a swipe from a slider that's exactly diagonal scrolls or slides, and never both" {
  set_time_limit(2m)
  tab = Hand.finger.open(390, 750)
  (before, from) = (lined_up(tab), along(tab, "Direction", 0.8))
  Hand.finger.drag(tab, :window(from), :window(from - Vector { x: 64.0, y: 64.0 }))
  expect (scrolled(tab) > 0.0) == (lined_up(tab) == before)
}

test "a second finger that lands on a slider while the first scrolls doesn't set it" {
  set_time_limit(2m)
  tab = Hand.finger.open(390, 750)
  (before, from) = (lined_up(tab), middle_of(tab.bounding_box(css(".caption"))))
  Hand.finger.press(tab, :window(from))
  Hand.finger.move_to(tab, :window(from - Vector { y: 60.0 }))
  wait(1s)
  tab.finger_down("Strength", 300.0, 14.0, finger: 2)
  tab.finger_up(finger: 2)
  Hand.finger.lift(tab)
  expect lined_up(tab) == before
}

test "a slider follows a finger or a mouse as it's dragged along, even if it wanders off" {
  set_time_limit(2m)
  hand = each(Hand.finger, Hand.mouse)
  tab = hand.open(390, 844)
  for i, slider in sliders {
    hand.press(tab, :window(along(tab, slider, 0.3)))
    hand.move_to(tab, :window(along(tab, slider, 1.0)))
    expect readings(tab)[i] == ["90.0° right", "100.0%", "360° clockwise"][i]
    hand.move_to(tab, :window(along(tab, slider, 0.0) + Vector { y: -40.0 }))
    hand.lift(tab)
    expect readings(tab)[i] == ["90.0° left", "0.0%", "360° counterclockwise"][i]
  }
}
