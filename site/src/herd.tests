import test_tabs { css, wait }
import ./flick { Flick }
import ./playing {
  caption, cards, enter, inspections, make, open_game, perfect_flicks, placement, play_in,
  records_key, reload_with, roster, skip_to_result, tile_of, title,
}
import ./svg
import ./tour { closing_time, dormitory, midnight, tour }

with test_tabs

const zuri = tile_of(0)

test "after the first eight galleries comes The Dormitory, where a sleeper that's left is caught" {
  tab = open_game()
  scores = tour[..8].map(gallery => `"` + gallery.id + `":{"stars":1,"percent_hidden":61}`)
  reload_with(tab, records_key, `{"best":{` + scores.join(",") + "}}")
  expect title(tab) == "The Dormitory"
  expect tab.texts(css(".roster .name")) == ["Zuri", "Ziggy", "Zola"]
  expect roster(tab) == ["47%", "up now", "waiting"]
  expect placement(tab, ".chalk-mark.for-sleeper") == svg.placed_at(dormitory.puzzle().herd[0].home)
  bed = placement(tab, zuri)

  for strength in [600, 300] { make(tab, Flick { strength }) }
  skip_to_result(tab)
  expect inspections(tab).sorted() == ["Ziggy was spotted", "Zola was spotted", "Zuri was spotted"]
  expect placement(tab, "{zuri}.caught") == bed

  tab.click("Try again")
  expect placement(tab, ".tile") == bed and roster(tab) == ["47%", "up now", "waiting"]
}

test "in a perfect Midnight the sleepers win the tie, and the tour ends" {
  tab = open_game()
  _ = play_in(tab, midnight, perfect_flicks(midnight))
  skip_to_result(tab)
  expect roster(tab) == ["100%", "100%", "100%", "100%", "100%"]
  expect inspections(tab)
    == ["Zuri fooled the lion", "Ziggy fooled the lion", "Zola fooled the lion"]
  expect caption(tab) == "5 of 5 zebras got away. On average, the herd was 100% hidden."
  expect not tab.is_visible("Next gallery")
  tab.click("Pick a gallery")
  expect cards(tab)[8..11] == ["3 zebras", "4 zebras", "100% hidden"]
}

test "Closing Time leads to The Dormitory" {
  tab = open_game()
  _ = play_in(tab, closing_time, perfect_flicks(closing_time))
  skip_to_result(tab)
  tab.click("Next gallery")
  expect title(tab) == "The Dormitory" and tab.count(css(".tile")) == 1
}

test "a sleeper looks asleep even after a nudge, lies low for the lion, and wakes if it's caught" {
  tab = open_game()
  _ = play_in(tab, midnight, perfect_flicks(midnight)[..2])
  for part in [".snore", ".eyelid"] {
    expect tab.texts(css(".tile:has({part}) .name-tag")) == ["Zuri", "Ziggy"]
    expect tab.texts(css(".roster li:has({part}) .name")) == ["Zuri", "Ziggy"]
  }

  make(tab, Flick {})
  expect tab.count(css(".tile .snore, .tile .eyelid")) == 0 and tab.count(css(".eye.shut")) == 5
  skip_to_result(tab)
  expect tab.texts(css(".tile:has(.eyelid) .name-tag")) == ["Zuri"]

  tab.click("Show the perfect spots")
  wait(2s)
  expect placement(tab, tile_of(1)) == svg.placed_at(midnight.puzzle().herd[1].home)
}

test "the first caption and the help explain sleepers, and a card counts them even with a score" {
  tab = open_game()
  enter(tab, "The Night Nursery")
  expect caption(tab) == "Zuri is asleep, and can't be flicked. Nudge it onto its violet chalk."
  enter(tab, "Midnight")
  expect caption(tab).starts_with("Zuri and Ziggy are asleep, and can't be flicked. Nudge each ")
  tab.click("How to play")
  expect tab.is_visible("Sleepers")
  tab.click("Close")

  for flick in perfect_flicks(midnight) { make(tab, flick) }
  tab.click("Galleries")
  expect tab.texts(css(".picker .sleepers")) == ["1 asleep", "1 asleep", "2 asleep"]
}
