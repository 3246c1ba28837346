// The page stays still under a drag, and the drag aims the same however far the page is scrolled.
import random
import test_tabs { BrowserTab, becomes_true, css, wait }
import ./flick { Flick }
import ./geometry { Vector }
import ./hands {
  Hand, board_lens, middle_of, part_boxes, scroll, scroll_to_end, scrolled, tight_windows,
}
import ./playing { caption, enter, make, readings }

with test_tabs

// Pulls the zebra back by so many pixels, in twelve even moves, none of which may move the board.
// Returns the flick that's made, which a take-back lines up.
fn flick_from_pull(tab: BrowserTab, hand: Hand, distance: Vector) -> List<Text> {
  (board, from) = (tab.bounding_box(css(".board")), middle_of(tab.bounding_box(css(".mat"))))
  hand.press(tab, :window(from))
  for move in 1..=12 {
    hand.move_to(tab, :window(from + distance * (F64(move) / 12.0)))
    expect tab.bounding_box(css(".board")) == board
  }

  hand.lift(tab)
  wait(2200ms)
  tab.press("u")
  expect tab.is_visible("Take back (0 left)")
  readings(tab)
}

const toward_the_sleeper = Vector { x: 21.0, y: 23.0 }

test "on a phone that's scrolled to the end, a pull flicks the way that it points" {
  set_time_limit(2m)
  tab = Hand.finger.open(360, 780)
  enter(tab, "The Dormitory")
  scroll_to_end(tab)
  expect flick_from_pull(tab, :finger, toward_the_sleeper) == ["42.4° left", "67.0%", "none"]
  tab.click("Start over")
  scroll_to_end(tab)
  expect flick_from_pull(tab, :finger, Vector { y: 30.0 }) == ["straight ahead", "64.6%", "none"]
}

test "a pull makes the same flick at the end of the page as at its top" {
  set_time_limit(2m)
  (hand, width, height, title) = each(
    (Hand.finger, 375, 667, "The Dormitory"),
    (Hand.finger, 844, 390, "The Dormitory"),
    (Hand.mouse, 683, 328, "The Dormitory"),
    (Hand.finger, 360, 780, "The Night Nursery"),
  )
  tab = hand.open(width, height)
  enter(tab, title)
  tab.press("p")
  at_the_top = flick_from_pull(tab, hand, toward_the_sleeper)
  tab.click("Start over")
  tab.press("p")
  scroll_to_end(tab)
  expect flick_from_pull(tab, hand, toward_the_sleeper) == at_the_top
}

// With the opening aim, these hold the zebra, the ghost, the ring and the floor.
const holds =
  [(600.0, 780.0), (600.0, 480.0), (740.0, 480.0), (200.0, 800.0)].map(((x, y)) => Vector { x, y })

// Drags from a point of the floor by each of these distances, and calls the drag off. Returns the
// readings along the way.
fn wander(tab: BrowserTab, hand: Hand, hold: Vector, distances: [Vector]) -> List<List<Text>> {
  (before, from) = (part_boxes(tab), board_lens(tab).pixel_of(hold))
  hand.press(tab, :window(from))
  seen = distances.map(distance => {
    hand.move_to(tab, :window(from + distance))
    expect part_boxes(tab) == before
    readings(tab)
  })

  tab.press("escape")
  hand.lift(tab)
  expect part_boxes(tab) == before and not seen.has(readings(tab))
  seen
}

// The caption during a pull is shorter than The Dormitory's first, and longer than a flick's news.
test "no drag moves anything, and it aims the same however far the page is scrolled" {
  set_time_limit(5m)
  (hand, title, flicks) = each((Hand.finger, "The Dormitory", 0), (Hand.mouse, "The River Room", 1))
  tab = hand.open(390, 844)
  enter(tab, title)
  for _ in 0..flicks { make(tab, Flick { direction: -700, strength: 500 }) }
  var rng = random.new(2)
  for (width, height) in tight_windows {
    tab.resize(width, height)
    for hold in holds {
      distances = [1, -1].map(way => Vector {
        x: F64(rng.between(-40, 40)),
        y: F64(way * rng.between(17, 25)),
      })

      scroll(tab, -2000.0)
      room = board_lens(tab).pixel_of(hold).y - 30.0
      at_the_top = wander(tab, hand, hold, distances)
      scroll(tab, room)
      if scrolled(tab) > 0.0 { expect wander(tab, hand, hold, distances) == at_the_top }
    }
  }
}

test "a peek in the middle of a drag moves nothing, though it makes the caption longer" {
  set_time_limit(2m)
  tab = Hand.finger.open(844, 390)
  enter(tab, "The Night Nursery")
  scroll_to_end(tab)
  (before, advice) = (part_boxes(tab), caption(tab))
  Hand.mouse.press(tab, :window(board_lens(tab).pixel_of(holds[1])))
  tab.press("p")
  expect part_boxes(tab) == before and caption(tab).size > advice.size
}

// A strong pull takes the mouse off the foot of the board, where the wheel would scroll.
fn pull_off_the_board() -> (BrowserTab, Vector) {
  tab = Hand.finger.open(375, 667)
  from = board_lens(tab).pixel_of(holds[0])
  Hand.mouse.press(tab, :window(from))
  Hand.mouse.move_to(tab, :window(from + Vector { x: 10.0, y: 45.0 }))
  (tab, from + Vector { x: 10.0, y: 45.0 })
}

test "neither the wheel nor a key scrolls the page in the middle of a drag" {
  set_time_limit(2m)
  (tab, _) = pull_off_the_board()
  (before, aimed) = (part_boxes(tab), readings(tab))
  tab.scroll_by(css(".close-up"), 0.0, 100.0)
  for key in ["pagedown", "space", "end"] { tab.press(key) }
  expect part_boxes(tab) == before
  tab.press("escape")
  expect readings(tab) != aimed
  tab.press("pagedown")
  expect becomes_true(2s, () => scrolled(tab) > 0.0)
}

test "if another hand scrolls the page in the middle of a drag, the aim stays as it was" {
  set_time_limit(2m)
  (tab, held_at) = pull_off_the_board()
  aimed = readings(tab)
  from = middle_of(tab.bounding_box(css(".caption")))
  Hand.finger.drag(tab, :window(from), :window(from - Vector { y: 60.0 }))
  Hand.mouse.move_to(tab, :window(held_at))
  expect scrolled(tab) > 0.0 and readings(tab) == aimed
}
