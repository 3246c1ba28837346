import clock { FakeClock }
import test_tabs { css, open_blank_tab, role, wait }
import ./playing { cards, enter, make, open_game, perfect_flicks, reload, skip_to_result }
import ./svg

with test_tabs

test "today's floor lasts the day, and tomorrow has another" {
  tab = open_game()
  enter(tab, "Today's Exhibition")
  floor = tab.attribute(css("#floor path"), "d")
  reload(tab)
  enter(tab, "Today's Exhibition")
  expect tab.attribute(css("#floor path"), "d") == floor
  wait(24h)
  enter(tab, "Today's Exhibition")
  expect tab.attribute(css("#floor path"), "d") != floor
}

test "the day turns over at the player's own midnight" {
  // The clock starts at nine in the morning, UTC, on the first of March.
  (zone, month, day) = each(("Pacific/Honolulu", 2, 28), ("Asia/Tokyo", 3, 1))
  tab = open_blank_tab()
  tab.set_time_zone(zone)
  tab.visit("/")
  enter(tab, "Today's Exhibition")
  expect tab.attribute(css("#floor path"), "d")
    == svg.shapes(of_the_day(2027, month, day).room().floor.black_bands())
}

test "today's score isn't shown for tomorrow's gallery" {
  tab = open_game()
  enter(tab, "Today's Exhibition")
  for flick in perfect_flicks(of_the_day(2027, 3, 1)) { make(tab, flick) }
  skip_to_result(tab)
  tab.click("Pick a gallery")
  expect cards(tab)[11] == "100% hidden"
  tab.click("Close")
  wait(24h)
  tab.click("Galleries")
  expect tab.count(role(:img, "0 of 3 stars")) == 12
}

// This is noon, UTC, on 28 January 2027.
const late_january_ms = 1_801_137_600_000

test "the last four days of January have four floors, and none shows another's score"
    with Clock = FakeClock { ms: late_january_ms } {
  set_time_limit(2m)
  tab = open_game()
  var floors = Set<Text?>()
  for day in 28..=31 {
    tab.click("Galleries")
    expect tab.count(role(:img, "0 of 3 stars")) == 12
    tab.click(css(".picker strong", text: "Today's Exhibition"))
    floors.add(tab.attribute(css("#floor path"), "d"))
    for flick in perfect_flicks(of_the_day(2027, 1, day)) { make(tab, flick) }
    skip_to_result(tab)
    tab.click("Pick a gallery")
    expect cards(tab)[11] == "100% hidden"
    tab.click("Close")
    wait(24h)
  }

  expect floors.size == 4
}
