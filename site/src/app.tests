import test_tabs { becomes_true, css, open_tab, wait }
import ./flick { Flick }
import ./playing { caption, inspections, make, open_game, reload, visit_game }

with test_tabs

test "the page opens on the first gallery, with a zebra waiting" {
  tab = open_tab("/")
  expect tab.title() == "Hide the Zebra" and tab.is_visible("The Foyer")
  expect tab.attribute(css(".waiting"), "transform") == "translate(600 780) rotate(0)"
  expect tab.attribute(css(".waiting .coat"), "href") == "#coat-0"
}

test "README.md's first round wins three stars in The Foyer" {
  tab = open_game()
  make(tab, Flick { direction: -290, strength: 580, spin: 32 })
  expect caption(tab) == "Zuri blends in, at 85% hidden."
  make(tab, Flick { direction: 180, strength: 650, spin: 64 })
  make(tab, Flick { direction: -260, strength: 330, spin: 5 })
  expect caption(tab) == "Zola blends in, at 92% hidden. Hush! Here comes the lion."
  expect becomes_true(30s, () => tab.is_visible("Not a zebra in sight"))
  expect inspections(tab)
    == ["Zuri fooled the lion", "Zola fooled the lion", "Ziggy fooled the lion"]
  expect caption(tab) == "3 of 3 zebras got away. On average, the herd was 90% hidden."
}

test "the sound stays off after a reload" {
  tab = open_tab("/")
  tab.click("Turn the sound off")
  reload(tab)
  tab.click("Turn the sound on")
  expect tab.is_visible("Turn the sound off")
}

test "keys that are pressed while the help is open don't reach the game" {
  tab = open_tab("/")
  tab.click("How to play")
  expect tab.is_visible("Spin clockwise")
  tab.press("f")
  tab.press("escape")
  expect not tab.is_visible("Spin clockwise") and tab.count(css(".tile")) == 0
  tab.press("f")
  expect tab.count(css(".tile")) == 1
}

test "clicking and typing at random breaks nothing" {
  set_time_limit(2m)
  tab = visit_game()
  tab.run_random_steps(60)
}

test "a round with bumps and a roar plays through with the sound on" {
  set_time_limit(2m)
  tab = visit_game()
  for _ in 0..3 { make(tab, Flick { strength: 600 }) }
  wait(7s)
  expect inspections(tab)[0].ends_with("was spotted") and tab.browser_messages().is_empty()
}
