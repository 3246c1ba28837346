import test_tabs { css, wait }
import ./flick { Flick }
import ./hands { Hand, floor_at, middle_of, scroll_to_end, scrolled }
import ./playing { line_up, open_game, readings }

with test_tabs

test "the wheel spins the ghost, even in the middle of a drag" {
  tab = open_game()
  tab.scroll_by(css("#room"), 0.0, -120.0)
  expect readings(tab) == ["straight ahead", "30.0%", "4° counterclockwise"]
  tab.scroll_by(css("#room"), 0.0, 120.0)
  expect readings(tab) == ["straight ahead", "30.0%", "none"]
  tab.scroll_by(css("#room"), 0.0, -120.0)
  Hand.mouse.press(tab, floor_at(200.0, 200.0))
  tab.press("shift+e")
  Hand.mouse.move_to(tab, floor_at(900.0, 380.0))
  Hand.mouse.lift(tab)
  expect readings(tab) == ["36.9° right", "50.0%", "11° clockwise"]
}

// test/wheel.mjs holds Ctrl, which a page test's wheel can't.
test "a turn of the wheel spins by 1° to 15°, unless it's sideways" {
  tab = open_game()
  for (pixels, spin) in [(1.0, 1), (31.0, 3), (1000.0, 18)] {
    tab.scroll_by(css("#room"), 0.0, pixels)
    expect readings(tab)[2] == "{spin}° clockwise"
  }

  tab.scroll_by(css("#room"), 120.0, 0.0)
  expect readings(tab)[2] == "18° clockwise"
}

test "a wheel that scrolls the board under the mouse goes on scrolling, and spins after a pause" {
  set_time_limit(2m)
  tab = Hand.mouse.open(375, 540)
  scroll_to_end(tab)
  (before, board) = (readings(tab), middle_of(tab.bounding_box(css("#room"))))
  mouse = middle_of(tab.bounding_box(css(".caption")))
  tab.scroll_by(css(".caption"), 0.0, board.y - mouse.y)
  on_arrival = scrolled(tab)
  tab.scroll_by(css("#room"), 0.0, -20.0)
  expect readings(tab) == before and scrolled(tab) < on_arrival
  wait(2s)
  tab.scroll_by(css("#room"), 0.0, -120.0)
  expect readings(tab)[2] == "4° counterclockwise"
}

// A test's wheel turns over the middle of an element, so the ring is put where the mouse should be.
test "a wheel goes on scrolling if the mouse only slips, and spins at once if the mouse is moved" {
  set_time_limit(2m)
  (flick, pixels, spin, scrolls) = each(
    (Flick { direction: 30, strength: 330 }, 5.0, "none", true),
    (Flick { direction: 174, strength: 346 }, 30.0, "1° counterclockwise", false),
  )
  tab = Hand.mouse.open(375, 540)
  line_up(tab, flick)
  scroll_to_end(tab)
  board = middle_of(tab.bounding_box(css("#room")))
  mouse = middle_of(tab.bounding_box(css(".caption")))
  tab.scroll_by(css(".caption"), 0.0, board.y - mouse.y)
  on_arrival = scrolled(tab)
  expect middle_of(tab.bounding_box(css(".inside"))).distance_to(mouse + Vector { x: pixels }) < 1.0
  tab.scroll_by(css(".inside"), 0.0, -30.0)
  expect readings(tab)[2] == spin and (scrolled(tab) < on_arrival) == scrolls
}
