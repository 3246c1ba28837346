// The best scores, as the browser keeps them. records.tests has the rules without the page.
import test_tabs { css, open_tab, role, wait }
import ./playing {
  cards, enter, line_up, make, open_game, perfect_flicks, play_with_errors, records_key, reload,
  reload_with, roster, saved_records, skip_to_result, title, visit_game,
}
import ./tour { foyer, river_room }

with test_tabs

test "the best score is kept, and the next visit carries on from there" {
  tab = open_game()
  play_with_errors(tab, [0, 0, 0])
  skip_to_result(tab)
  tab.click("Try again")
  play_with_errors(tab, [90, 0, 0])
  skip_to_result(tab)

  reload(tab)
  expect title(tab) == "The River Room"
  tab.click("Galleries")
  expect cards(tab)[..3] == ["100% hidden", "3 zebras", "4 zebras"]
  expect tab.count(role(:img, "3 of 3 stars")) == 1 and tab.count(role(:img, "0 of 3 stars")) == 11
}

test "a perfect round keeps its stars if the page is reloaded while the lion is about" {
  tab = open_game()
  play_with_errors(tab, [0, 0, 0])
  wait(6s)
  expect tab.count(css(".lion")) == 1 and tab.count(css(".earned")) == 1
  reload(tab)
  tab.click("Galleries")
  expect tab.count(role(:img, "3 of 3 stars")) == 1
}

type Exit = reload | close | start_over | other_gallery | hide

test "once the last zebra is flicked, no way of leaving at any moment loses the score" {
  set_time_limit(2m)
  tab = open_game()
  play_with_errors(tab, [3, 90])
  line_up(tab, perfect_flicks(foyer)[2])
  tab.click("Flick")
  wait(each(0s, 2s, 6s, 11s))
  match each(Exit.all) {
    :reload => reload(tab)
    :close => tab.close()
    :start_over => tab.click("Start over")
    :other_gallery => enter(tab, "The Rotunda")
    :hide => tab.hide()
  }

  expect saved_records(open_tab("/")) == `{"best":{"foyer":{"stars":2,"percent_hidden":80}}}`
}

test "starting over while the lion is about sends it away, and keeps the score" {
  tab = open_game()
  play_with_errors(tab, [0, 0, 0])
  (time, stars_so_far) = each((3s, 0), (6s, 1))
  wait(time)
  expect tab.count(css(".lion")) == 1 and tab.count(css(".earned")) == stars_so_far
  tab.click("Start over")
  wait(30s)
  expect tab.count(css(".lion")) == 0 and roster(tab) == ["up now", "waiting", "waiting"]
  reload(tab)
  expect title(tab) == "The River Room"
}

test "a round that's left before its last flick scores nothing" {
  tab = open_game()
  play_with_errors(tab, [0, 0])
  tab.click("Start over")
  expect saved_records(tab) is none
}

test "records that can't be read don't stop the game" {
  tab = open_game()
  reload_with(tab, records_key, "nonsense")
  expect title(tab) == "The Foyer"
}

test "an impossible score isn't shown, gives way to a real one, and spoils no other" {
  tab = open_game()
  reload_with(
    tab,
    records_key,
    `{"best":{"foyer":{"stars":99,"percent_hidden":-4},"river":{"stars":1,"percent_hidden":61}}}`,
  )
  tab.click("Galleries")
  expect cards(tab)[..2] == ["3 zebras", "61% hidden"]
  expect tab.count(role(:img, "1 of 3 stars")) == 1 and tab.count(role(:img, "0 of 3 stars")) == 11
  tab.click("Close")

  play_with_errors(tab, [0, 0, 0])
  skip_to_result(tab)
  expect saved_records(tab)
    == `{"best":{"foyer":{"stars":3,"percent_hidden":100},"river":{"stars":1,"percent_hidden":61}}}`
}

test "a saved score that's too large to read costs no other gallery its stars" {
  tab = open_game()
  reload_with(
    tab,
    records_key,
    `{"best":{"foyer":{"stars":3,"percent_hidden":100},"river":{"stars":1e30,"percent_hidden":61}}}`,
  )
  tab.click("Galleries")
  expect cards(tab)[..2] == ["100% hidden", "3 zebras"]
}

test "whatever JSON one gallery's entry holds, the others are shown, and outlast a save" {
  set_time_limit(2m)
  junk = each("2.5", "99999999999999999999", `"3"`, "null", "[]", "\{\}")
  entry = each(junk, `{"stars":` + junk + `,"percent_hidden":61}`)
  others = `"river":{"stars":1,"percent_hidden":61},"palms":{"stars":3,"percent_hidden":90}`
  tab = open_game()
  reload_with(tab, records_key, `{"best":{"foyer":` + entry + "," + others + "}}")
  tab.click("Galleries")
  expect cards(tab)[..5] == ["3 zebras", "61% hidden", "4 zebras", "4 zebras", "90% hidden"]
  tab.click("Close")

  play_with_errors(tab, [0, 0, 0])
  saved = saved_records(tab) else ""
  expect saved.contains(others) and saved.contains(`"foyer":{"stars":3,"percent_hidden":100}`)
}

test "two tabs that are played side by side keep each other's scores" {
  set_time_limit(2m)
  first = open_game()
  second = visit_game()
  enter(second, "The River Room")
  for zebra in 0..3 {
    make(first, perfect_flicks(foyer)[zebra])
    make(second, perfect_flicks(river_room)[zebra])
  }

  for tab in [first, second] { skip_to_result(tab) }
  first.click("Galleries")
  expect cards(first)[..3] == ["100% hidden", "100% hidden", "4 zebras"]
}
