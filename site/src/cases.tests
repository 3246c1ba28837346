import test_tabs { becomes_true, css }
import ./hands { Hand, scroll, scrolled }
import ./playing { make, play_in, river_flicks }
import ./svg
import ./tour { river_room }

with test_tabs

test "the report covers the sliders, and the close-up unless that's beside the buttons" {
  set_time_limit(2m)
  (hand, width, height, shows_close_up) = each(
    (Hand.finger, 375, 667, true),
    (Hand.finger, 390, 844, false),
    (Hand.finger, 844, 390, false),
    (Hand.mouse, 1280, 800, false),
  )
  tab = hand.open(width, height)
  _ = play_in(tab, river_room, river_flicks[..2])
  expect tab.is_visible(css(".slider")) and tab.is_visible(css(".close-up"))
  make(tab, river_flicks[2])
  expect not tab.is_visible(css(".slider")) and tab.is_visible(css(".close-up")) == shows_close_up

  // On a phone the page is longer than the window, and the arrow keys go back to scrolling it.
  scroll(tab, -2000.0)
  tab.press("down")
  expect becomes_true(1s, () => scrolled(tab) > 0.0) == (hand == :finger)
}
