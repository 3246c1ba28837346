import test_tabs { BrowserTab, becomes_true, css, role }
import ./playing {
  caption, flicks_with_errors, inspections, open_game, perfect_flicks, play_in, roster,
  saved_records, skip_to_result, tile_of, title,
}
import ./tour { rotunda, whirlpools }

with test_tabs

// The Whirlpools has five zebras, and asks for 78%. Each one's spin is out by so many degrees.
fn play_the_whirlpools(errors: [Int]) -> BrowserTab {
  tab = open_game()
  _ = play_in(tab, whirlpools, flicks_with_errors(whirlpools, errors))
  tab
}

// Returns the zebras whose tile has a part, or is one, that matches the selector.
fn tiles_with(tab: BrowserTab, selector: Str) -> List<Int> {
  [0, 1, 2, 3, 4].filter(zebra => tab.count(css("{tile_of(zebra)}{selector}")) == 1)
}

test "each verdict, figure and mark of a mixed round is shown, and its score is saved" {
  tab = play_the_whirlpools([4, 90, 0, 14, 2])
  verdicts = [
    "Ziggy was 45% hidden, which wasn't enough.",
    "Zeb was 54% hidden, which wasn't enough.",
    "Zuri was 82% hidden, which fooled the lion.",
  ]
  for verdict in verdicts { expect becomes_true(10s, () => caption(tab) == verdict) }

  expect becomes_true(10s, () => tab.is_visible("Fooled once"))
  expect inspections(tab) == ["Ziggy was spotted", "Zeb was spotted", "Zuri fooled the lion"]
  expect tab.is_visible(role(:img, "1 of 3 stars"))
    and tab.texts(css(".needed strong")) == ["78% hidden"]
  expect roster(tab) == ["82%", "45%", "100%", "54%", "93%"]
  expect tab.texts(css(".state.safe")) == ["82%", "100%", "93%"]
  expect tiles_with(tab, ".caught") == [1, 3] and tiles_with(tab, " .edge.good") == [0, 2, 4]
  expect caption(tab) == "3 of 5 zebras got away. On average, the herd was 74% hidden."
  expect saved_records(tab) == `{"best":{"whirlpools":{"stars":1,"percent_hidden":74}}}`
}

test "a zebra that shows but is never inspected is marked in red, and isn't caught" {
  tab = play_the_whirlpools([20, 90, 0, 40, 14])
  skip_to_result(tab)
  expect roster(tab) == ["50%", "45%", "100%", "53%", "48%"]
  expect inspections(tab) == ["Ziggy was spotted", "Zinnia was spotted", "Zuri was spotted"]
  expect tiles_with(tab, ".caught") == [0, 1, 4] and tiles_with(tab, " .edge.bad") == [0, 1, 3, 4]
  expect caption(tab) == "2 of 5 zebras got away. On average, the herd was 59% hidden."

  for zebra, name in ["Zuri", "Ziggy", "Zola", "Zeb", "Zinnia"] {
    expect tab.texts(css("{tile_of(zebra)} .name-tag")) == [name]
    expect tab.texts(css(".roster li:has([href='#coat-{zebra}']) .name")) == [name]
  }
}

test "a larger herd still gets just three inspections, and the tour goes on" {
  tab = open_game()
  _ = play_in(tab, rotunda, perfect_flicks(rotunda))
  skip_to_result(tab)
  expect tab.count(css(".report .fooled")) == 3
  expect tab.is_visible("4 of 4 zebras got away. On average, the herd was 100% hidden.")
  expect tab.is_focused("Next gallery")
  tab.click("Next gallery")
  expect title(tab) == "The Long Benches" and tab.count(css("#room .bench")) == 3
}
