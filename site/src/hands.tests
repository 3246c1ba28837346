// How the page tests point, drag and scroll, and where the floor is in the window.
import test_tabs { BoundingBox, BrowserTab, css }
import ./geometry { Area, Vector }
import ./playing { open_game, open_touch_screen }

pub fn middle_of(box: BoundingBox) -> Vector {
  Vector { x: box.x + box.width / 2.0, y: box.y + box.height / 2.0 }
}

// How an element shows an area of the room. `scale` is the floor's units in a pixel.
pub data Lens { box: BoundingBox, area: Area, scale: F64 }

pub fn lens_of(tab: BrowserTab, selector: Str, area: Area, border: F64 = 0.0) -> Lens {
  box = tab.bounding_box(css(selector))
  Lens { box, area, scale: area.width() / (box.width - 2.0 * border) }
}

// The board shows the floor, and a wall of 24 all round it.
pub fn board_lens(tab: BrowserTab) -> Lens {
  lens_of(tab, "#room", Area { left: -24.0, top: -24.0, right: 1224.0, bottom: 924.0 })
}

pub fn Lens.pixel_of(self, point: Vector) -> Vector {
  middle_of(@box) + (point - @area.center()) / @scale
}

pub fn Lens.point_at(self, pixel: Vector) -> Vector {
  @area.center() + (pixel - middle_of(@box)) * @scale
}

// Returns where the page, the board, the buttons and the roster are.
pub fn part_boxes(tab: BrowserTab) -> List<BoundingBox> {
  tab.bounding_boxes(css("html, .board, .buttons button, .roster"))
}

pub fn scrolled(tab: BrowserTab) -> F64 { -tab.bounding_box(css("html")).y }

// A negative distance is toward the top.
pub fn scroll(tab: BrowserTab, distance: F64) {
  tab.scroll_by(css(".roster li:first-child"), 0.0, distance)
}

pub fn scroll_to_end(tab: BrowserTab) {
  scroll(tab, 2000.0)
  expect scrolled(tab) > 0.0
}

// Going to a point of the floor scrolls the board into view. Going to a pixel of the window scrolls
// nothing, and finds whatever is there.
pub type Spot = floor(Vector) | window(Vector)

pub fn floor_at(x: F64, y: F64) -> Spot { :floor(Vector { x, y }) }

// Returns the element and the point of it that the tab's own steps ask for.
fn Spot.target_in(self, tab: BrowserTab) -> (Text, Vector) {
  match self {
    :floor(point) => (css("#room"), point)
    :window(pixel) => (css("html"), pixel + Vector { y: scrolled(tab) })
  }
}

pub type Hand = finger | mouse

// These have each of the page's layouts, at its tightest and with room to spare.
pub const tight_windows = [
  (320, 540), (375, 667), (700, 600), (320, 760), (360, 780), (412, 915), (768, 1024), (568, 320),
  (640, 320), (844, 390), (750, 560), (810, 500), (1280, 650),
]

pub fn Hand.open(self, width: Int, height: Int) -> BrowserTab {
  tab = if self == :finger { open_touch_screen() } else { open_game() }
  tab.resize(width, height)
  tab
}

pub fn Hand.press(self, tab: BrowserTab, spot: Spot) {
  (target, point) = spot.target_in(tab)
  if self == :finger {
    tab.finger_down(target, point.x, point.y)
  } else {
    tab.point_at(target, point.x, point.y)
    tab.pointer_down()
  }
}

pub fn Hand.move_to(self, tab: BrowserTab, spot: Spot) {
  (target, point) = spot.target_in(tab)
  if self == :finger {
    tab.finger_move(target, point.x, point.y)
  } else {
    tab.point_at(target, point.x, point.y)
  }
}

pub fn Hand.lift(self, tab: BrowserTab) {
  if self == :finger { tab.finger_up() } else { tab.pointer_up() }
}

pub fn Hand.tap(self, tab: BrowserTab, spot: Spot) {
  @press(tab, spot)
  @lift(tab)
}

pub fn Hand.drag(self, tab: BrowserTab, from: Spot, to: Spot) {
  @press(tab, from)
  @move_to(tab, to)
  @lift(tab)
}

// Pulls the waiting zebra back by so much of the floor, and holds it there.
pub fn Hand.pull_back(self, tab: BrowserTab, x: F64 = 0.0, y: F64 = 80.0) {
  @press(tab, floor_at(600.0, 780.0))
  @move_to(tab, floor_at(600.0 + x, 780.0 + y))
}
