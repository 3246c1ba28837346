import test_tabs { css, role }
import ./flick { Flick }
import ./gallery { tour }
import ./playing { caption, inspections, make, open_game, placement, play_in, roster, title }

with test_tabs

const zuri = ".tile:has([href='#coat-0'])"

test "after the eight old galleries comes The Dormitory, where a sleeper that's left is caught" {
  tab = open_game()
  scores = tour[..8].map(gallery => `"` + gallery.id + `":{"stars":1,"percent_hidden":61}`)
  tab.store(:local, "hide-the-zebra.records", `{"best":{` + scores.join(",") + "}}")
  tab.reload()
  tab.set_frame_rate(20)
  expect title(tab) == "The Dormitory"
  expect tab.texts(css(".roster .name")) == ["Zuri", "Ziggy", "Zola"]
  expect roster(tab) == ["50%", "up now", "waiting"]
  bed = placement(tab, zuri)

  for strength in [600, 300] { make(tab, Flick { strength }) }
  tab.click("Skip to the result")
  expect inspections(tab).sorted() == ["Ziggy was spotted", "Zola was spotted", "Zuri was spotted"]
  expect placement(tab, "{zuri}.caught") == bed

  tab.click("Try again")
  expect placement(tab, ".tile") == bed and roster(tab) == ["50%", "up now", "waiting"]
}

test "in a perfect Midnight the sleepers win the tie, and the tour ends" {
  tab = open_game()
  _ = play_in(tab, 10, tour[10].solution)
  tab.click("Skip to the result")
  expect roster(tab) == ["100%", "100%", "100%", "100%", "100%"]
  expect inspections(tab)
    == ["Zuri fooled the lion", "Ziggy fooled the lion", "Zola fooled the lion"]
  expect caption(tab) == "5 of 5 zebras got away. On average, the herd was 100% hidden."
  expect not tab.is_visible("Next gallery")
  tab.click("Pick a gallery")
  expect tab.texts(css(".best small"))[8..11] == ["3 zebras", "4 zebras", "100% hidden"]
}

test "Closing Time leads to The Dormitory" {
  tab = open_game()
  _ = play_in(tab, 7, tour[7].puzzle().perfect_flicks)
  tab.click("Skip to the result")
  tab.click("Next gallery")
  expect title(tab) == "The Dormitory" and tab.count(css(".tile")) == 1
}
