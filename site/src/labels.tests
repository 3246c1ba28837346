import test_tabs { BrowserTab, css, role, wait }
import ./flick { Flick }
import ./geometry { Vector }
import ./hands { Hand, board_lens, middle_of }
import ./playing {
  enter, every_title, ghost_of, line_up, make, open_game, play_in, pose_of, roster,
}
import ./tour { river_room, whirlpools }

with test_tabs

fn labels(tab: BrowserTab) -> List<Text> { tab.texts(css(".labels li")) }

test "a label gives a nudge's outcome, follows the aim, and goes when the flick is made" {
  tab = open_game()
  _ = play_in(tab, river_room, [Flick { direction: 130, strength: 570, spin: -180 }])
  line_up(tab, Flick { direction: 70, strength: 600, spin: 80 })
  expect labels(tab) == ["Zuri 49% → 29%"] and tab.is_visible(role(:img, "not hidden"))

  line_up(tab, Flick { direction: 70, strength: 460, spin: 80 })
  expect labels(tab) == ["Zuri 49% → 94%"] and tab.is_visible(role(:img, "hidden"))
  expect roster(tab)[0] == "49%"
  tab.click("Flick")
  expect labels(tab).is_empty()
  wait(3s)
  expect roster(tab) == ["94%", "43%", "up now"]
}

const two_in_line = [
  Flick { direction: 139, strength: 593, spin: -179 },
  Flick { direction: 140, strength: 380 },
]

test "a zebra that's moved at second hand has a label too, and one that isn't moved has none" {
  tab = open_game()
  enter(tab, "The River Room")
  for flick in two_in_line {
    line_up(tab, flick)
    expect labels(tab).is_empty()
    make(tab, flick)
  }

  line_up(tab, Flick { direction: 140, strength: 600 })
  expect labels(tab) == ["Zuri 100% → 45%", "Ziggy 53% → 54%"]
  expect tab.count(role(:img, "not hidden")) == 2
  tab.resize(320, 540)
  expect_readable(tab, 2)
  line_up(tab, Flick { direction: -600, strength: 300 })
  expect labels(tab).is_empty()
}

test "every gallery but Closing Time has labels, and that one still has the ghost" {
  set_time_limit(2m)
  title = each(every_title)
  tab = open_game()
  enter(tab, title)
  make(tab, Flick { direction: 300, strength: 400 })
  line_up(tab, Flick { direction: 300, strength: 500 })
  moved = tab.count(css(".ghost-tile:not(.movable)"))
  expect moved > 0 and labels(tab).size == if title == "Closing Time" { 0 } else { moved }
}

fn expect_readable(tab: BrowserTab, count: Int) {
  expect labels(tab).size == count
  (board, lens) = (tab.bounding_box(css(".board")), board_lens(tab))
  boxes = List.filled_by(count, i => tab.bounding_box(css(".labels li:nth-child({i + 1})")))
  for i, box in boxes {
    expect board.x <= box.x and box.x + box.width <= board.x + board.width
    expect board.y <= box.y and box.y + box.height <= board.y + board.height
    expect boxes[..i].all(other => (other.y - box.y).abs() > box.height)

    // That's a line of type that's 12 pixels tall.
    expect box.height >= 19.0

    ghost = lens.pixel_of(pose_of(tab, ghost_of(i)).position)
    expect box.x <= ghost.x <= box.x + box.width
    expect middle_of(box).y.is_near(ghost.y, 260.0 / lens.scale)
  }
}

// The last flick would drive the other four zebras into a corner.
test "four labels are on the board, apart, readable and near their ghosts, at any size" {
  set_time_limit(2m)
  tab = open_game()
  _ = play_in(
    tab,
    whirlpools,
    [(390, 800), (490, 800), (420, 600), (480, 400)].map(((direction, strength)) => Flick {
      direction,
      strength,
    }),
  )
  line_up(tab, Flick { direction: 370, strength: 1000 })
  for (width, height) in [(320, 540), (568, 320), (540, 900), (800, 600), (1920, 1180)] {
    tab.resize(width, height)
    expect_readable(tab, 4)
  }
}

test "a press on a label goes through to the board" {
  tab = open_game()
  _ = play_in(tab, river_room, two_in_line)
  line_up(tab, Flick { direction: 140, strength: 600 })
  box = tab.bounding_box(css(".labels li:first-child"))
  Hand.mouse.press(tab, :window(Vector { x: box.x + 9.0, y: box.y + 9.0 }))
  expect tab.count(css("#room.dragging")) == 1
}
