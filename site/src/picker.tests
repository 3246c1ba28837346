import clock { FakeClock }
import test_tabs { css, open_blank_tab, open_tab, role, wait }
import ./daily { of_the_day }
import ./playing {
  cards, enter, line_up, make, open_game, perfect_flicks, play_in, play_with_errors, records_key,
  reload, reload_with, roster, saved_records, skip_to_result, title, visit_game,
}
import ./tour { foyer, river_room, rotunda }

with test_tabs

test "the best score is kept, and the next visit carries on from there" {
  tab = open_game()
  play_with_errors(tab, [0, 0, 0])
  skip_to_result(tab)
  tab.click("Try again")
  play_with_errors(tab, [90, 0, 0])
  skip_to_result(tab)

  reload(tab)
  expect title(tab) == "The River Room"
  tab.click("Galleries")
  expect cards(tab)[..3] == ["100% hidden", "3 zebras", "4 zebras"]
  expect tab.count(role(:img, "3 of 3 stars")) == 1 and tab.count(role(:img, "0 of 3 stars")) == 11
}

test "a perfect round keeps its stars if the page is reloaded while the lion is about" {
  tab = open_game()
  play_with_errors(tab, [0, 0, 0])
  wait(6s)
  expect tab.count(css(".lion")) == 1 and tab.count(css(".earned")) == 1
  reload(tab)
  tab.click("Galleries")
  expect tab.count(role(:img, "3 of 3 stars")) == 1
}

type Exit = reload | close | start_over | other_gallery | hide

test "once the last zebra is flicked, no way of leaving at any moment loses the score" {
  set_time_limit(2m)
  tab = open_game()
  play_with_errors(tab, [3, 90])
  line_up(tab, perfect_flicks(foyer)[2])
  tab.click("Flick")
  wait(each(0s, 2s, 6s, 11s))
  match each(Exit.all) {
    :reload => reload(tab)
    :close => tab.close()
    :start_over => tab.click("Start over")
    :other_gallery => enter(tab, "The Rotunda")
    :hide => tab.hide()
  }

  expect saved_records(open_tab("/")) == `{"best":{"foyer":{"stars":2,"percent_hidden":80}}}`
}

test "a larger herd still gets just three inspections, and the tour goes on" {
  tab = open_game()
  _ = play_in(tab, rotunda, perfect_flicks(rotunda))
  skip_to_result(tab)
  expect tab.count(css(".report .fooled")) == 3
  expect tab.is_visible("4 of 4 zebras got away. On average, the herd was 100% hidden.")
  expect tab.is_focused("Next gallery")
  tab.click("Next gallery")
  expect title(tab) == "The Long Benches" and tab.count(css("#room .bench")) == 3
}

test "choosing the gallery that's being played goes back to the round" {
  tab = open_game()
  make(tab, perfect_flicks(foyer)[0])
  tab.click("Galleries")
  tab.press("enter")
  expect tab.count(css(".picker")) == 0 and roster(tab) == ["100%", "up now", "waiting"]
}

test "at any stage, a look at a dialog leaves the round as it was" {
  set_time_limit(2m)
  tab = open_game()
  enter(tab, "The River Room")
  tab.click("Peek (2 left)")
  for flick in perfect_flicks(river_room)[..each(0, 2, 3)] { make(tab, flick) }
  before = (roster(tab), tab.texts(css(".buttons button")), tab.count(css(".lion")))
  tab.click(each("Galleries", "How to play"))
  tab.press(each("enter", "escape"))
  expect tab.count(css(".placard")) == 0
  expect (roster(tab), tab.texts(css(".buttons button")), tab.count(css(".lion"))) == before
}

test "once its result is shown, choosing the same gallery plays it again" {
  tab = open_game()
  play_with_errors(tab, [0, 0, 0])
  skip_to_result(tab)
  enter(tab, "The Foyer")
  expect roster(tab) == ["up now", "waiting", "waiting"]
}

test "leaving in the middle of a slide leaves that zebra behind" {
  tab = open_game()
  tab.click("Flick")
  wait(300ms)
  enter(tab, "The Rotunda")
  wait(3s)
  expect tab.count(css(".tile")) == 0 and roster(tab) == ["up now", "waiting", "waiting", "waiting"]
}

test "starting over while the lion is about sends it away, and keeps the score" {
  tab = open_game()
  play_with_errors(tab, [0, 0, 0])
  (time, stars_so_far) = each((3s, 0), (6s, 1))
  wait(time)
  expect tab.count(css(".lion")) == 1 and tab.count(css(".earned")) == stars_so_far
  tab.click("Start over")
  wait(30s)
  expect tab.count(css(".lion")) == 0 and roster(tab) == ["up now", "waiting", "waiting"]
  reload(tab)
  expect title(tab) == "The River Room"
}

test "a round that's left before its last flick scores nothing" {
  tab = open_game()
  play_with_errors(tab, [0, 0])
  tab.click("Start over")
  expect saved_records(tab) is none
}

test "today's floor lasts the day, and tomorrow has another" {
  tab = open_game()
  enter(tab, "Today's Exhibition")
  floor = tab.attribute(css("#floor path"), "d")
  reload(tab)
  enter(tab, "Today's Exhibition")
  expect tab.attribute(css("#floor path"), "d") == floor
  wait(24h)
  enter(tab, "Today's Exhibition")
  expect tab.attribute(css("#floor path"), "d") != floor
}

test "the day turns over at the player's own midnight" {
  // The clock starts at nine in the morning, UTC, on the first of March.
  (zone, month, day) = each(("Pacific/Honolulu", 2, 28), ("Asia/Tokyo", 3, 1))
  tab = open_blank_tab()
  tab.set_time_zone(zone)
  tab.visit("/")
  enter(tab, "Today's Exhibition")
  expect tab.attribute(css("#floor path"), "d")
    == svg.shapes(of_the_day(2027, month, day).room().floor.black_bands())
}

test "today's score isn't shown for tomorrow's gallery" {
  tab = open_game()
  enter(tab, "Today's Exhibition")
  for flick in perfect_flicks(of_the_day(2027, 3, 1)) { make(tab, flick) }
  skip_to_result(tab)
  tab.click("Pick a gallery")
  expect cards(tab)[11] == "100% hidden"
  tab.click("Close")
  wait(24h)
  tab.click("Galleries")
  expect tab.count(role(:img, "0 of 3 stars")) == 12
}

// This is noon, UTC, on 28 January 2027.
const late_january_ms = 1_801_137_600_000

test "the last four days of January have four floors, and none shows another's score"
    with Clock = FakeClock { ms: late_january_ms } {
  set_time_limit(2m)
  tab = open_game()
  var floors = Set<Text?>()
  for day in 28..=31 {
    tab.click("Galleries")
    expect tab.count(role(:img, "0 of 3 stars")) == 12
    tab.click(css(".picker strong", text: "Today's Exhibition"))
    floors.add(tab.attribute(css("#floor path"), "d"))
    for flick in perfect_flicks(of_the_day(2027, 1, day)) { make(tab, flick) }
    skip_to_result(tab)
    tab.click("Pick a gallery")
    expect cards(tab)[11] == "100% hidden"
    tab.click("Close")
    wait(24h)
  }

  expect floors.size == 4
}

test "records that can't be read don't stop the game" {
  tab = open_game()
  reload_with(tab, records_key, "nonsense")
  expect title(tab) == "The Foyer"
}

test "an impossible score isn't shown, gives way to a real one, and spoils no other" {
  tab = open_game()
  reload_with(
    tab,
    records_key,
    `{"best":{"foyer":{"stars":99,"percent_hidden":-4},"river":{"stars":1,"percent_hidden":61}}}`,
  )
  tab.click("Galleries")
  expect cards(tab)[..2] == ["3 zebras", "61% hidden"]
  expect tab.count(role(:img, "1 of 3 stars")) == 1 and tab.count(role(:img, "0 of 3 stars")) == 11
  tab.click("Close")

  play_with_errors(tab, [0, 0, 0])
  skip_to_result(tab)
  expect saved_records(tab)
    == `{"best":{"foyer":{"stars":3,"percent_hidden":100},"river":{"stars":1,"percent_hidden":61}}}`
}

test "a saved score that's too large to read costs no other gallery its stars" {
  tab = open_game()
  reload_with(
    tab,
    records_key,
    `{"best":{"foyer":{"stars":3,"percent_hidden":100},"river":{"stars":1e30,"percent_hidden":61}}}`,
  )
  tab.click("Galleries")
  expect cards(tab)[..2] == ["100% hidden", "3 zebras"]
}

test "whatever JSON one gallery's entry holds, the others are shown, and outlast a save" {
  set_time_limit(2m)
  junk = each("2.5", "99999999999999999999", `"3"`, "null", "[]", "\{\}")
  entry = each(junk, `{"stars":` + junk + `,"percent_hidden":61}`)
  others = `"river":{"stars":1,"percent_hidden":61},"palms":{"stars":3,"percent_hidden":90}`
  tab = open_game()
  reload_with(tab, records_key, `{"best":{"foyer":` + entry + "," + others + "}}")
  tab.click("Galleries")
  expect cards(tab)[..5] == ["3 zebras", "61% hidden", "4 zebras", "4 zebras", "90% hidden"]
  tab.click("Close")

  play_with_errors(tab, [0, 0, 0])
  saved = saved_records(tab) else ""
  expect saved.contains(others) and saved.contains(`"foyer":{"stars":3,"percent_hidden":100}`)
}

test "two tabs that are played side by side keep each other's scores" {
  first = open_game()
  second = visit_game()
  enter(second, "The River Room")
  for zebra in 0..3 {
    make(first, perfect_flicks(foyer)[zebra])
    make(second, perfect_flicks(river_room)[zebra])
  }

  for tab in [first, second] { skip_to_result(tab) }
  first.click("Galleries")
  expect cards(first)[..3] == ["100% hidden", "100% hidden", "4 zebras"]
}
