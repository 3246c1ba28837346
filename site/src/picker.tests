import test_tabs { css, wait }
import ./playing {
  enter, make, open_game, perfect_flicks, play_with_errors, roster, skip_to_result,
}
import ./tour { foyer, river_room }

with test_tabs

test "choosing the gallery that's being played goes back to the round" {
  tab = open_game()
  make(tab, perfect_flicks(foyer)[0])
  tab.click("Galleries")
  tab.press("enter")
  expect tab.count(css(".picker")) == 0 and roster(tab) == ["100%", "up now", "waiting"]
}

test "at any stage, a look at a dialog leaves the round as it was" {
  set_time_limit(2m)
  tab = open_game()
  enter(tab, "The River Room")
  tab.click("Peek (2 left)")
  for flick in perfect_flicks(river_room)[..each(0, 2, 3)] { make(tab, flick) }
  before = (roster(tab), tab.texts(css(".buttons button")), tab.count(css(".lion")))
  tab.click(each("Galleries", "How to play"))
  tab.press(each("enter", "escape"))
  expect tab.count(css(".placard")) == 0
  expect (roster(tab), tab.texts(css(".buttons button")), tab.count(css(".lion"))) == before
}

test "once its result is shown, choosing the same gallery plays it again" {
  tab = open_game()
  play_with_errors(tab, [0, 0, 0])
  skip_to_result(tab)
  enter(tab, "The Foyer")
  expect roster(tab) == ["up now", "waiting", "waiting"]
}

test "leaving in the middle of a slide leaves that zebra behind" {
  tab = open_game()
  tab.click("Flick")
  wait(300ms)
  enter(tab, "The Rotunda")
  wait(3s)
  expect tab.count(css(".tile")) == 0 and roster(tab) == ["up now", "waiting", "waiting", "waiting"]
}
