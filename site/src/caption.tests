import test_tabs { css }
import ./hands { Hand }
import ./playing { caption, enter, make, open_game, play_in, river_flicks, skip_to_result }
import ./tour { river_room }

with test_tabs

const advice_without_chalk = "Drag the gold ghost and turn its ring until the zebra's stripes would carry on the floor's. Then Flick."

test "a round opens with advice that suits its gallery" {
  tab = open_game()
  expect caption(tab)
    == "Drag the gold ghost onto the blue chalk, turn its ring until the stripes join up, and press Flick."
  enter(tab, "The Dormitory")
  expect caption(tab)
    == "Zuri is asleep, and can't be flicked. Nudge it onto its violet chalk. Put the ring and its knob on their blue mark, and press Flick."
  enter(tab, "The River Room")
  expect caption(tab) == advice_without_chalk
}

test "the caption explains a pull while it's held, and the perfect spots while they're shown" {
  set_time_limit(2m)
  tab = open_game()
  enter(tab, "The River Room")
  Hand.mouse.pull_back(tab)
  expect caption(tab) == "Let go to flick, or bring the zebra back to the middle to call it off."
  tab.press("escape")
  expect caption(tab) == advice_without_chalk
  Hand.mouse.lift(tab)

  for flick in river_flicks { make(tab, flick) }
  skip_to_result(tab)
  tab.click("Show the perfect spots")
  expect caption(tab) == "This is where each coat was copied from."
}

test "the caption keeps room for all that it has said, until a new round begins" {
  tab = open_game()
  room_for_news = css("[data-room-for='Zuri has vanished completely!']")
  _ = play_in(tab, river_room, river_flicks[..2])
  expect tab.count(room_for_news) == 1 and caption(tab).starts_with("Ziggy")
  tab.click("Start over")
  expect tab.count(room_for_news) == 0
  expect tab.count(css(`[data-room-for="` + advice_without_chalk + `"]`)) == 1
}
