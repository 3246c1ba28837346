import test_tabs { css, wait }
import ./gallery { tour }
import ./playing { caption, enter, make, open_game, perfect_flick, placement, play_with_errors }
import ./svg
import ./flick

with test_tabs

const herd = tour[0].puzzle().herd

test "the first gallery chalks each zebra's own spot, and its perfect flick stops there" {
  tab = open_game()
  for zebra in 0..2 {
    chalked = placement(tab, ".chalk-mark")
    make(tab, perfect_flick(zebra))
    expect placement(tab, ".tile:has([href='#coat-{zebra}'])") == chalked
    expect caption(tab) == "{herd[zebra].name} has vanished completely!"
  }
}

test "after a round, the zebras glide to their perfect spots and back" {
  tab = open_game()
  play_with_errors(tab, [90, 0, 0])
  tab.click("Skip to the result")
  zuri = ".tile:has([href='#coat-0'])"
  stopped_at = placement(tab, zuri)
  tab.click("Show the perfect spots")
  wait(2s)
  expect placement(tab, zuri) == svg.placed_at(herd[0].home) and tab.count(css(".seams")) == 0
  expect tab.count(css(".veil, .snare")) == 0
  tab.click("Show where they stopped")
  wait(2s)
  expect placement(tab, zuri) == stopped_at and tab.count(css(".seams")) == 3
}

test "a new round that's begun in the middle of that glide isn't moved by it" {
  tab = open_game()
  play_with_errors(tab, [90, 0, 0])
  tab.click("Skip to the result")
  tab.click("Show the perfect spots")
  wait(500ms)
  tab.click("Try again")
  make(tab, flick.Flick {})
  expect placement(tab, ".tile") == "translate(600 480) rotate(0)"
}

test "a peek chalks one zebra's spot, is paid for once, and comes back with a new round" {
  tab = open_game()
  enter(tab, "The River Room")
  expect tab.count(css(".chalk-mark")) == 0
  tab.click("Peek (2 left)")
  tab.press("p")
  expect tab.is_disabled("Peek (1 left)")
  expect placement(tab, ".chalk-mark") == svg.placed_at(tour[1].puzzle().herd[0].home)

  make(tab, perfect_flick(0, gallery: 1))
  expect tab.count(css(".chalk-mark")) == 0
  tab.press("p")
  make(tab, perfect_flick(1, gallery: 1))
  tab.press("p")
  expect tab.count(css(".chalk-mark")) == 0 and tab.is_disabled("Peek (0 left)")

  tab.click("Start over")
  expect tab.is_enabled("Peek (2 left)")
}

test "at closing time the ghost has no stripes, and the close-up has no floor" {
  tab = open_game()
  expect tab.count(css(".ghost-tile .coat")) == 1
    and tab.count(css(".close-up [href='#floor']")) == 1
  enter(tab, "Closing Time")
  expect tab.count(css(".ghost-tile .coat")) == 0
    and tab.count(css(".close-up [href='#floor']")) == 0
}
