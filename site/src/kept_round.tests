// The half-played round, as the browser keeps it. progress.tests has the rules without the page.
import random
import test_tabs { BrowserTab, css, open_tab, role, wait }
import ./flick { Flick }
import ./helpers { random_flick }
import ./playing {
  caption, cards, enter, inspections, line_up, make, open_game, perfect_flicks, placement, readings,
  records_key, reload, reload_with, river_flicks, roster, round_key, saved_records, skip_to_result,
  tiles, title, visit_game,
}
import ./svg
import ./tour { night_nursery, river_room, tour }

with test_tabs

const one_star = `{"best":{"foyer":{"stars":1,"percent_hidden":61}}}`

fn is_clear(tab: BrowserTab, gallery: Str) -> Bool {
  title(tab) == gallery and tab.count(css(".tile")) == 0 and roster(tab)[0] == "up now"
}

// This is all that the page shows of a round, apart from the aim.
fn scene(tab: BrowserTab) -> List<Text> {
  chalk = List.filled_by(tab.count(css(".chalk-mark")), i => {
    placement(tab, ":nth-child({i + 1} of .chalk-mark)")
  })

  [title(tab), caption(tab)] + tiles(tab) + chalk + roster(tab) + tab.texts(css(".buttons button"))
}

fn open_river() -> BrowserTab {
  tab = open_game()
  enter(tab, "The River Room")
  tab
}

test "a reload keeps a nudge, a peek and its chalk, but not the aim, until Start over" {
  tab = open_river()
  make(tab, Flick { strength: 500 })
  make(tab, Flick { direction: 20, strength: 450, spin: 30 })
  tab.click("Peek (2 left)")
  line_up(tab, Flick { direction: -300, strength: 700, spin: 45 })
  before = scene(tab)
  reload(tab)
  expect scene(tab) == before and title(tab) == "The River Room"
  expect roster(tab) == ["47%", "50%", "up now"] and tab.is_visible("Peek (1 left)")
  expect placement(tab, ".chalk-mark") == svg.placed_at(river_room.puzzle().herd[2].home)
  expect readings(tab) == ["straight ahead", "30.0%", "none"]

  tab.click("Start over")
  reload(tab)
  expect is_clear(tab, "The Foyer")
}

test "a reload keeps a sleeper where it was nudged to, and the same chalk" {
  tab = open_game()
  enter(tab, "The Night Nursery")
  bed = placement(tab, ".tile")
  (error, chalked) = each((0, "Zola's"), (40, "Zuri's Zola's"))
  make(tab, perfect_flicks(night_nursery)[0].spun_by(error))
  tab.click("Peek (2 left)")
  before = scene(tab)
  reload(tab)
  expect scene(tab) == before and not before.has(bed) and tab.count(css(".tile")) == 2
  expect tab.texts(css(".chalk-name")).join(" ") == chalked and tab.is_visible("Peek (1 left)")
}

test "a round that was kept before there were sleepers opens as that version showed it" {
  tab = open_game()
  reload_with(
    tab,
    round_key,
    `{"gallery_id":"river","aims":[[130,570,-180],[70,460,80]],"peeked":[2]}`,
  )
  expect scene(tab) == [
    "The River Room",
    "Ziggy sticks out, at only 43% hidden. Zuri was nudged into hiding!",
    "translate(741.14 208.49) rotate(-177.62)",
    "translate(640.36 359.8) rotate(61.304)",
    "translate(529.15 378.2) rotate(167)",
    "94%",
    "43%",
    "up now",
    "Flick",
    "Peek (1 left)",
    "Take back (1 left)",
  ]
}

test "a flick that's still sliding counts as made, and the last one forgets the round" {
  tab = open_river()
  line_up(tab, Flick { strength: 500 })
  tab.click("Flick")
  wait(300ms)
  expect roster(tab) == ["up now", "waiting", "waiting"]
  reload(tab)
  expect roster(tab) == ["61%", "up now", "waiting"]

  make(tab, Flick {})
  tab.click("Flick")
  wait(each(5s, 300ms))
  reload(tab)
  expect is_clear(tab, "The Foyer")
  tab.click("Galleries")
  expect cards(tab)[1] == "53% hidden"
  expect tab.count(role(:img, "0 of 3 stars")) == 12
}

test "a daily round opens only on its own date, and one that's spoiled costs no score" {
  tab = open_game()
  tab.store(:local, records_key, one_star)
  enter(tab, "Today's Exhibition")
  make(tab, Flick {})
  before = scene(tab)
  tab.close()
  wait(14h)
  later = open_tab("/")
  expect scene(later) == before and later.count(css(".tile")) == 1

  too_many = `{"gallery_id":"river","aims":[[0,1,0],[0,1,0],[0,1,0]],"peeked":[]}`
  match each(none, some("nonsense"), some(too_many)) {
    some(text) => later.store(:local, round_key, text)
    none => wait(1h)
  }

  reload(later)
  expect is_clear(later, "The River Room") and saved_records(later) == one_star
  make(later, Flick { strength: 500 })
  reload(later)
  expect roster(later) == ["61%", "up now", "waiting"]
}

test "a peek alone is kept, until a move to another gallery" {
  tab = open_river()
  tab.click("Peek (2 left)")
  enter(tab, "The River Room")
  reload(tab)
  expect tab.is_disabled("Peek (1 left)") and tab.count(css(".chalk-mark")) == 1
  enter(tab, "The Rotunda")
  reload(tab)
  expect is_clear(tab, "The Foyer")
}

test "starting over in the middle of a slide forgets that flick too" {
  tab = open_river()
  tab.click("Flick")
  wait(300ms)
  tab.click("Start over")
  wait(3s)
  reload(tab)
  expect is_clear(tab, "The Foyer")
}

test "a reload keeps a take-back spent, even of the first flick or the last, but not the aim" {
  (flicks, name) = each((1, "Zuri"), (2, "Ziggy"), (3, "Zola"))
  tab = open_river()
  for _ in 0..flicks { make(tab, Flick { strength: 500 }) }
  tab.press("u")
  before = scene(tab)
  reload(tab)
  expect scene(tab) == before and caption(tab) == "{name}'s flick was taken back."
  expect tab.is_disabled("Take back (0 left)") and readings(tab)[1] == "30.0%"

  make(tab, Flick {})
  tab.press("u")
  expect tab.count(css(".tile")) == flicks
}

test "a flick from before a reload can be taken back, and a peek made after it stays paid for" {
  tab = open_river()
  make(tab, Flick { direction: 130, strength: 570, spin: -180 })
  tab.press("p")
  peeked = scene(tab)
  reload(tab)
  tab.click("Take back (1 left)")
  expect readings(tab) == ["13.0° right", "57.0%", "180° counterclockwise"]
  reload(tab)
  expect is_clear(tab, "The River Room") and tab.count(css(".chalk-mark")) == 0
  make(tab, Flick { direction: 130, strength: 570, spin: -180 })
  reload(tab)
  expect scene(tab) == peeked[..peeked.size - 1] + ["Take back (0 left)"]

  tab.click("Start over")
  reload(tab)
  expect is_clear(tab, "The Foyer") and tab.is_visible("Take back (1 left)")
}

test "a round that's kept with a peek ahead of its take-back opens, and is kept again as it goes on" {
  tab = open_game()
  reload_with(
    tab,
    round_key,
    `{"gallery_id":"river","aims":[[139,593,-179]],"peeked":[2],"taken_back":1}`,
  )
  expect title(tab) == "The River Room" and roster(tab) == ["100%", "up now", "waiting"]
  expect caption(tab) == "Ziggy's flick was taken back." and tab.count(css(".chalk-mark")) == 0
  expect tab.texts(css(".buttons button")) == ["Flick", "Peek (1 left)", "Take back (0 left)"]

  make(tab, river_flicks[1])
  expect placement(tab, ".chalk-mark") == svg.placed_at(river_room.puzzle().herd[2].home)
  expect tab.is_visible("Peek (1 left)")
  expect tab.stored(:local, round_key)
    == `{"gallery_id":"river","aims":[[139,593,-179],[-300,600,0]],"peeked":[2],"taken_back":1}`
}

fn stop_and_score(tab: BrowserTab) -> (List<Text>, List<Text>, Text?) {
  skip_to_result(tab)
  (scene(tab), inspections(tab), saved_records(tab))
}

// The first flick is feeble, so the later zebras start from other places.
test "a round that's reloaded at every turn plays on, and scores, as one that's never left" {
  set_time_limit(2m)
  stop = each(0..tour.size)
  gallery = tour[stop]
  var rng = random.new(stop)
  (steady, restless) = (open_game(browser: "steady"), open_game(browser: "restless"))
  for tab in [steady, restless] { enter(tab, gallery.title) }

  for turn in 0..gallery.flick_count() {
    if rng.chance(0.7) {
      for tab in [steady, restless] { tab.press("p") }
      if turn > 0 or gallery.peeks > 0 { reload(restless) }
      expect scene(restless) == scene(steady)
    }

    var flick = random_flick(edit rng, widest: 300)
    if turn == 0 { flick.strength = 60 }
    for tab in [steady, restless] {
      line_up(tab, flick)
      tab.click("Flick")
    }

    wait(100ms * rng.between(0, 20))
    if turn < gallery.flick_count() - 1 { reload(restless) }
    wait(3s)
    expect scene(restless) == scene(steady)
  }

  expect stop_and_score(restless) == stop_and_score(steady)
}

// Each tab is in a gallery of its own, and the second has made the latest move.
fn two_rounds() -> (BrowserTab, BrowserTab) {
  (first, second) = (open_river(), visit_game())
  enter(second, "The Rotunda")
  make(first, Flick { strength: 500 })
  make(first, Flick {})
  make(second, Flick {})
  (first, second)
}

test "of two tabs' rounds, the one with the latest flick or peek is kept" {
  set_time_limit(2m)
  (first, second) = two_rounds()
  expect scene(open_tab("/")) == scene(second) and title(first) == "The River Room"
  first.click("Peek (2 left)")
  expect scene(open_tab("/")) == scene(first) and title(second) == "The Rotunda"
  make(second, Flick {})
  expect scene(open_tab("/")) == scene(second)

  // The first round is now the latest, and it's over.
  make(first, Flick {})
  expect is_clear(open_tab("/"), "The Foyer")
}

test "a take-back makes its tab's round the one that's kept, and spends no other round's" {
  set_time_limit(2m)
  (first, second) = two_rounds()
  first.press("u")
  expect scene(open_tab("/")) == scene(first) and first.is_visible("Take back (0 left)")
  second.click("Take back (1 left)")
  expect scene(open_tab("/")) == scene(second) and is_clear(second, "The Rotunda")
}

test "leaving a round that isn't the one that's kept forgets nothing" {
  set_time_limit(2m)
  (first, second) = two_rounds()
  match each(0..3) {
    0 => first.click("Start over")
    1 => enter(first, "The Rotunda")
    else => first.close()
  }

  expect scene(open_tab("/")) == scene(second) and second.count(css(".tile")) == 1
}

test "nor does it if the tab was asleep while another saved" {
  tab = open_river()
  make(tab, Flick {})
  tab.store(:local, round_key, `{"gallery_id":"palms","aims":[],"peeked":[0]}`, is_heard: false)
  tab.click("Start over")
  reload(tab)
  expect title(tab) == "The Palm Court" and tab.is_visible("Peek (1 left)")
}

test "a move that there's no room to save isn't given back by a reload" {
  tab = open_river()
  make(tab, Flick {})
  tab.set_storage_full(true)
  tab.press(each("f", "p", "u"))
  expect tab.is_visible("Your changes couldn't be saved on this device.")
  reload(tab)
  expect is_clear(tab, "The Foyer")
}
