import test_tabs { css, open_tab, wait }
import ./gallery { tour }
import ./playing { caption, make, perfect_flick, placement, play_with_errors }
import ./svg
import ./flick

with test_tabs

const herd = tour[0].puzzle().herd

test "the first gallery chalks each zebra's own spot, and its perfect flick stops there" {
  tab = open_tab("/")
  for zebra in 0..2 {
    chalked = placement(tab, ".chalk-mark")
    make(tab, perfect_flick(zebra))
    expect placement(tab, ".tile:has([href='#coat-{zebra}'])") == chalked
    expect caption(tab) == "{herd[zebra].name} has vanished completely!"
  }
}

test "after a round, the zebras glide to their perfect spots and back" {
  tab = open_tab("/")
  play_with_errors(tab, [90, 0, 0])
  tab.click("Skip to the result")
  zuri = ".tile:has([href='#coat-0'])"
  stopped_at = placement(tab, zuri)
  tab.click("Show the perfect spots")
  wait(2s)
  expect placement(tab, zuri) == svg.placed_at(herd[0].home) and tab.count(css(".seams")) == 0
  tab.click("Show where they stopped")
  wait(2s)
  expect placement(tab, zuri) == stopped_at and tab.count(css(".seams")) == 3
}

test "a new round that's begun in the middle of that glide isn't moved by it" {
  tab = open_tab("/")
  play_with_errors(tab, [90, 0, 0])
  tab.click("Skip to the result")
  tab.click("Show the perfect spots")
  wait(500ms)
  tab.click("Try again")
  make(tab, flick.Flick {})
  expect placement(tab, ".tile") == "translate(600 480) rotate(0)"
}
