import test_tabs { becomes_true, css, wait }
import ./flick { Flick }
import ./geometry { Vector }
import ./hands { Hand, middle_of, scroll, scroll_to_end, scrolled }
import ./playing {
  caption, enter, inspections, line_up, make, open_game, play_in, readings, river_flicks, roster,
  skip_to_result,
}
import ./svg
import ./tour { river_room }

with test_tabs

test "README.md's first round wins three stars in The Foyer" {
  tab = open_game()
  make(tab, Flick { direction: -290, strength: 580, spin: 32 })
  expect caption(tab) == "Zuri blends in, at 85% hidden."
  make(tab, Flick { direction: 180, strength: 650, spin: 64 })
  make(tab, Flick { direction: -260, strength: 330, spin: 5 })
  expect caption(tab) == "Zola blends in, at 92% hidden. Hush! Here comes the lion."
  expect becomes_true(30s, () => tab.is_visible("Not a zebra in sight"))
  expect inspections(tab)
    == ["Zuri fooled the lion", "Zola fooled the lion", "Ziggy fooled the lion"]
  expect caption(tab) == "3 of 3 zebras got away. On average, the herd was 90% hidden."
}

const advice_without_chalk = "Drag the gold ghost and turn its ring until the zebra's stripes would carry on the floor's. Then Flick."

test "a round opens with advice that suits its gallery" {
  tab = open_game()
  expect caption(tab)
    == "Drag the gold ghost onto the blue chalk, turn its ring until the stripes join up, and press Flick."
  enter(tab, "The Dormitory")
  expect caption(tab)
    == "Zuri is asleep, and can't be flicked. Nudge it onto its violet chalk. Put the ring and its knob on their blue mark, and press Flick."
  enter(tab, "The River Room")
  expect caption(tab) == advice_without_chalk
}

test "the caption explains a pull while it's held, and the perfect spots while they're shown" {
  set_time_limit(2m)
  tab = open_game()
  enter(tab, "The River Room")
  Hand.mouse.pull_back(tab)
  expect caption(tab) == "Let go to flick, or bring the zebra back to the middle to call it off."
  tab.press("escape")
  expect caption(tab) == advice_without_chalk
  Hand.mouse.lift(tab)

  for flick in river_flicks { make(tab, flick) }
  skip_to_result(tab)
  tab.click("Show the perfect spots")
  expect caption(tab) == "This is where each coat was copied from."
}

// test/wheel.mjs holds Ctrl, which a page test's wheel can't.
test "a turn of the wheel spins by 1° to 15°, unless it's sideways" {
  tab = open_game()
  for (pixels, spin) in [(1.0, 1), (31.0, 3), (1000.0, 18)] {
    tab.scroll_by(css("#room"), 0.0, pixels)
    expect readings(tab)[2] == "{spin}° clockwise"
  }

  tab.scroll_by(css("#room"), 120.0, 0.0)
  expect readings(tab)[2] == "18° clockwise"
}

// A test's wheel turns over the middle of an element, so the ring is put where the mouse should be.
test "a wheel goes on scrolling if the mouse only slips, and spins at once if the mouse is moved" {
  set_time_limit(2m)
  (flick, pixels, spin, scrolls) = each(
    (Flick { direction: 30, strength: 330 }, 5.0, "none", true),
    (Flick { direction: 174, strength: 346 }, 30.0, "1° counterclockwise", false),
  )
  tab = Hand.mouse.open(375, 540)
  line_up(tab, flick)
  scroll_to_end(tab)
  board = middle_of(tab.bounding_box(css("#room")))
  mouse = middle_of(tab.bounding_box(css(".caption")))
  tab.scroll_by(css(".caption"), 0.0, board.y - mouse.y)
  on_arrival = scrolled(tab)
  expect middle_of(tab.bounding_box(css(".inside"))).distance_to(mouse + Vector { x: pixels }) < 1.0
  tab.scroll_by(css(".inside"), 0.0, -30.0)
  expect readings(tab)[2] == spin and (scrolled(tab) < on_arrival) == scrolls
}

test "while the lion is on its way, Flick and Peek show and do nothing" {
  tab = open_game()
  _ = play_in(tab, river_room, river_flicks)
  for (button, key) in [("Flick", "f"), ("Peek (2 left)", "p")] {
    expect tab.is_visible(button) and tab.is_disabled(button)
    tab.press_in(button, "enter")
    tab.press(key)
  }

  wait(500ms)
  expect roster(tab) == ["100%", "54%", "40%"] and tab.is_visible("Peek (2 left)")
}

test "the report covers the sliders, and the close-up unless that's beside the buttons" {
  set_time_limit(2m)
  (hand, width, height, shows_close_up) = each(
    (Hand.finger, 375, 667, true),
    (Hand.finger, 390, 844, false),
    (Hand.finger, 844, 390, false),
    (Hand.mouse, 1280, 800, false),
  )
  tab = hand.open(width, height)
  _ = play_in(tab, river_room, river_flicks[..2])
  expect tab.is_visible(css(".slider")) and tab.is_visible(css(".close-up"))
  make(tab, river_flicks[2])
  expect not tab.is_visible(css(".slider")) and tab.is_visible(css(".close-up")) == shows_close_up

  // On a phone the page is longer than the window, and the arrow keys go back to scrolling it.
  scroll(tab, -2000.0)
  tab.press("down")
  expect becomes_true(1s, () => scrolled(tab) > 0.0) == (hand == :finger)
}

test "a tap on Flick, just above Take back, does nothing until a tap on Take back is well past" {
  set_time_limit(2m)
  (pause, zuri) = each((300ms, "up now"), (1s, "100%"))
  tab = Hand.finger.open(390, 844)
  _ = play_in(tab, river_room, river_flicks[..1])
  top = Vector {
    x: middle_of(tab.bounding_box("Flick")).x,
    y: tab.bounding_box(css(".take-back")).y,
  }

  Hand.finger.tap(tab, :window(top + Vector { y: 2.0 }))
  wait(pause)
  Hand.finger.tap(tab, :window(top - Vector { y: 14.0 }))
  wait(3s)
  expect roster(tab)[0] == zuri and tab.is_visible("Take back (0 left)")
}

test "the caption keeps room for all that it has said, until a new round begins" {
  tab = open_game()
  room_for_news = css("[data-room-for='Zuri has vanished completely!']")
  _ = play_in(tab, river_room, river_flicks[..2])
  expect tab.count(room_for_news) == 1 and caption(tab).starts_with("Ziggy")
  tab.click("Start over")
  expect tab.count(room_for_news) == 0
  expect tab.count(css(`[data-room-for="` + advice_without_chalk + `"]`)) == 1
}
