import random
import test_tabs { becomes_true, css, role, wait }
import ./flick { Flick }
import ./geometry { Vector }
import ./hands { Hand, middle_of, scroll, tight_windows }
import ./playing {
  caption, crowd_in, enter, every_title, flick_zola, inspections, line_up, line_up_zola, make,
  open_game, perfect_flicks, placement, play_in, play_with_errors, readings, river_flicks, roster,
  saved_records, skip_to_result, tiles, zolas_flick,
}
import ./tour { dormitory, foyer, midnight, river_room }

with test_tabs

const fresh = "Take back (1 left)"
const spent = "Take back (0 left)"

test "a flick is taken back and lined up again, and a second can't be until Start over" {
  tab = open_game()
  _ = play_in(tab, river_room, [Flick { strength: 500 }])
  expect roster(tab) == ["61%", "up now", "waiting"] and tab.is_enabled(fresh)
  tab.click(fresh)
  expect tiles(tab).is_empty() and roster(tab) == ["up now", "waiting", "waiting"]
  expect readings(tab) == ["straight ahead", "50.0%", "none"]
  expect caption(tab) == "Zuri's flick was taken back."

  make(tab, Flick { direction: 139, strength: 593, spin: -179 })
  expect tab.is_disabled(spent)
  tab.press_in(spent, "enter")
  tab.press("u")
  expect roster(tab) == ["100%", "up now", "waiting"]
  expect caption(tab) == "Zuri has vanished completely!"
  tab.click("Start over")
  expect tab.is_visible(fresh)
}

test "U undoes a nudge, and F makes it again" {
  tab = open_game()
  _ = play_in(tab, river_room, [Flick { direction: 130, strength: 570, spin: -180 }])
  before = tiles(tab)
  make(tab, Flick { direction: 70, strength: 460, spin: 80 })
  after = tiles(tab)
  expect roster(tab) == ["94%", "43%", "up now"]
  tab.press("u")
  expect tiles(tab) == before and roster(tab) == ["49%", "up now", "waiting"]
  expect readings(tab) == ["7.0° right", "46.0%", "80° clockwise"]
  expect tab.texts(css(".labels li")) == ["Zuri 49% → 94%"]
  expect caption(tab) == "Ziggy's flick was taken back."
  tab.press("f")
  wait(3s)
  expect tiles(tab) == after and roster(tab) == ["94%", "43%", "up now"]
}

test "before the first flick or during a slide, nothing is undone or spent" {
  tab = open_game()
  line_up(tab, Flick { direction: 200, strength: 600, spin: 30 })
  (screen, ghost) = (tab.screen(), placement(tab, ".ghost-tile"))
  tab.press("u")
  expect tab.screen() == screen and tab.is_disabled(fresh)

  tab.click("Flick")
  wait(300ms)
  expect tab.is_disabled(fresh)
  tab.press_in(fresh, "enter")
  tab.key_down("u")
  wait(3s)
  tab.key_repeat("u")
  tab.key_up("u")
  expect tiles(tab) == [ghost] and roster(tab)[1] == "up now" and tab.is_enabled(fresh)
}

test "a sleeper that was knocked goes back to bed, and the round can still win three stars" {
  tab = open_game()
  enter(tab, "Midnight")
  beds = tiles(tab)
  make(tab, Flick { direction: 405, strength: 800 })
  expect roster(tab)[0] == "46%" and roster(tab)[2] == "50%"
  tab.click(fresh)
  expect tiles(tab) == beds and tab.count(css(".tile .snore")) == 2
  expect roster(tab)[0] == "51%" and roster(tab)[2] == "up now"
  expect caption(tab) == "Zola's flick was taken back."

  for flick in perfect_flicks(midnight) { make(tab, flick) }
  skip_to_result(tab)
  expect roster(tab) == List.filled(5, "100%") and tab.is_visible(role(:img, "3 of 3 stars"))
  tab.click("Try again")
  expect tab.is_visible(fresh)
}

test "a sleeper's chalk and the ring's mark come back with the nudge that hid it" {
  tab = open_game()
  _ = play_in(tab, dormitory, [Flick { direction: -424, strength: 635, spin: 103 }])
  expect roster(tab)[0] == "100%" and tab.texts(css(".chalk-name")) == ["Zola's"]
  expect tab.count(css(".chalk-mark")) == 1 and tab.count(css(".for-sleeper, .ring-mark")) == 0
  tab.click(fresh)
  expect roster(tab)[0] == "47%" and tab.texts(css(".chalk-name")) == ["Zuri's", "Ziggy's"]
  expect tab.count(css(".chalk-mark")) == 2 and tab.count(css(".chalk-mark.for-sleeper")) == 1
  expect tab.count(css(".ring-mark")) == 1
}

test "on the smallest phone, a flick that was made by pulling back is lined up again" {
  set_time_limit(2m)
  tab = Hand.finger.open(320, 540)
  enter(tab, "The Rotunda")
  Hand.finger.pull_back(tab, x: -29.0, y: 83.0)
  Hand.finger.lift(tab)
  wait(3s)
  stopped_at = placement(tab, ".tile")
  tab.tap(fresh)
  expect tiles(tab).is_empty() and placement(tab, ".ghost-tile") == stopped_at
  tab.tap("Flick")
  wait(3s)
  expect tiles(tab) == [stopped_at]
}

test "U calls off a pull, so letting go flicks nothing" {
  tab = open_game()
  make(tab, Flick { strength: 500 })
  Hand.mouse.pull_back(tab, x: 30.0)
  tab.press("u")
  Hand.mouse.lift(tab)
  expect tiles(tab).is_empty() and readings(tab) == ["straight ahead", "50.0%", "none"]
}

test "in every gallery, the herd's last flick can be taken back and made again" {
  set_time_limit(2m)
  tab = open_game()
  enter(tab, each(every_title))
  var before = List<Text>()
  while tab.is_enabled("Flick") {
    before = tiles(tab) + roster(tab)
    make(tab, Flick { direction: 100, strength: 600, spin: 45 })
  }

  after = tiles(tab) + roster(tab)
  tab.press("u")
  expect tiles(tab) + roster(tab) == before and tab.count(css(".lion")) == 0
  tab.press("f")
  wait(2200ms)
  expect tiles(tab) + roster(tab) == after and tab.is_disabled(spent)
}

test "a take-back calls the lion off, even as it sniffs, and it then makes just three inspections" {
  set_time_limit(2m)
  tab = open_game()
  play_with_errors(tab, [3, 0, 90])
  if each(false, true) {
    expect becomes_true(10s, () => tab.is_visible("sniff sniff…"))
  }

  tab.click(fresh)
  wait(20s)
  expect roster(tab)[2] == "up now" and caption(tab) == "Zola's flick was taken back."
  expect tab.count(css(".lion, .spotlight, .snare, .report")) == 0

  make(tab, perfect_flicks(foyer)[2])
  expect inspections(tab) == ["Still to come", "Still to come", "Still to come"]
  expect placement(tab, ".lion") == "translate(600 -110) rotate(90)"
  expect becomes_true(30s, () => tab.is_visible("Not a zebra in sight"))
  expect inspections(tab)
    == ["Zuri fooled the lion", "Ziggy fooled the lion", "Zola fooled the lion"]
  expect saved_records(tab)?.contains(`"stars":3`) == true
}

test "a double tap on Take back keeps the flick that it lines up" {
  set_time_limit(2m)
  (width, height) = each((390, 844), (412, 915), (568, 320), (375, 667))
  tab = Hand.finger.open(width, height)
  line_up_zola(tab)
  flick_zola(tab)
  spot = middle_of(tab.bounding_box(fresh))
  Hand.finger.tap(tab, :window(spot))
  wait(each(200ms, 500ms))
  Hand.finger.tap(tab, :window(spot))
  wait(1s)
  expect roster(tab)[2] == "up now" and readings(tab) == zolas_flick
  expect tab.is_visible("Peek (2 left)")
  tab.tap("Flick")
  expect becomes_true(3s, () => roster(tab) == ["100%", "54%", "40%"])
}

// A thumb doesn't land twice on one pixel, and the other controls are above and to the left. Each
// tap begins within 0.6 seconds of the one before, though it may end later.
test "another tap on Take back, or just off its edge, changes nothing" {
  set_time_limit(3m)
  flicks = each(1, 3)
  tab = Hand.finger.open(390, 844)
  enter(tab, "The River Room")
  var rng = random.new(flicks)
  for (width, height) in tight_windows {
    tab.resize(width, height)
    tab.click("Start over")
    for _ in 0..flicks { crowd_in(tab) }
    scroll(tab, F64(rng.between(0, 60)))
    box = tab.bounding_box(css(".take-back"))
    (first, stray) = if rng.below(2) == 0 {
      (
        Vector { x: box.x + 6.0 + rng.float() * (box.width - 12.0), y: box.y + 2.0 },
        Vector { y: -15.0 },
      )
    } else {
      (
        Vector { x: box.x + 2.0, y: box.y + 6.0 + rng.float() * (box.height - 12.0) },
        Vector { x: -min(15.0, box.x) },
      )
    }

    Hand.finger.tap(tab, :window(first))
    screen = tab.screen()
    expect tab.is_visible("Take back (0 left)")
    for spot in [first, first + stray] {
      wait(1ms * rng.between(400, 590))
      Hand.finger.press(tab, :window(spot))
      wait(100ms)
      Hand.finger.lift(tab)
      expect (width, height, tab.screen()) == (width, height, screen)
    }
  }
}

test "a tap on Flick, just above Take back, does nothing until a tap on Take back is well past" {
  set_time_limit(2m)
  (pause, zuri) = each((300ms, "up now"), (1s, "100%"))
  tab = Hand.finger.open(390, 844)
  _ = play_in(tab, river_room, river_flicks[..1])
  top = Vector {
    x: middle_of(tab.bounding_box("Flick")).x,
    y: tab.bounding_box(css(".take-back")).y,
  }

  Hand.finger.tap(tab, :window(top + Vector { y: 2.0 }))
  wait(pause)
  Hand.finger.tap(tab, :window(top - Vector { y: 14.0 }))
  wait(3s)
  expect roster(tab)[0] == zuri and tab.is_visible("Take back (0 left)")
}

test "once the lion has made an inspection, the last flick is final" {
  tab = open_game()
  play_with_errors(tab, [3, 0, 90])
  lying = tiles(tab)
  wait(2s)
  expect tab.is_enabled(fresh)
  expect becomes_true(10s, () => tab.is_visible("ROAR!"))
  expect tab.is_disabled(fresh)
  tab.press_in(fresh, "enter")
  tab.press("u")
  skip_to_result(tab)
  tab.press("u")
  expect tiles(tab) == lying and not tab.is_visible(fresh)
  expect inspections(tab) == ["Zola was spotted", "Zuri fooled the lion", "Ziggy fooled the lion"]
}

test "taking the last flick back costs no star that it had put on the record" {
  tab = open_game()
  play_with_errors(tab, [0, 0, 0])
  tab.press("u")
  make(tab, perfect_flicks(foyer)[2].spun_by(90))
  skip_to_result(tab)
  expect tab.is_visible(role(:img, "2 of 3 stars"))
  expect saved_records(tab) == `{"best":{"foyer":{"stars":3,"percent_hidden":100}}}`
}

test "a peek isn't given back, and its chalk is there when that zebra is up again" {
  tab = open_game()
  _ = play_in(tab, river_room, [Flick { strength: 500 }])
  tab.click("Peek (2 left)")
  ziggys = placement(tab, ".chalk-mark")
  tab.press("u")
  expect tab.count(css(".chalk-mark")) == 0
  tab.click("Peek (1 left)")
  expect placement(tab, ".chalk-mark") != ziggys
  make(tab, Flick {})
  expect placement(tab, ".chalk-mark") == ziggys and tab.is_disabled("Peek (0 left)")
}

test "a move to another gallery gives a fresh take-back, and choosing the same one doesn't" {
  tab = open_game()
  make(tab, Flick {})
  tab.press("u")
  enter(tab, "The Foyer")
  expect tab.is_visible(spent)
  enter(tab, "The Rotunda")
  expect tab.is_visible(fresh)
}

test "the help explains the take-back, and gives its key" {
  tab = open_game()
  tab.click("How to play")
  expect tab.has_text(css(".topics"), "Take back undoes your latest flick")
  expect tab.is_visible("Take a flick back")
}
