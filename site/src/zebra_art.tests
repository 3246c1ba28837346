import test_tabs { BrowserTab, css }
import ./geometry { Pose, Vector }
import ./helpers { is_inside }
import ./playing { enter, make, numbers_in, open_game, perfect_flicks, placement, roster }
import ./tour { long_benches }

with test_tabs

fn polygons_of(tab: BrowserTab, selector: Str) -> List<Polygon> {
  path = tab.attribute(css(selector), "d") else panic("it isn't a path")
  path.split('Z').list().map(part => {
    numbers = numbers_in(part)
    List.filled_by(numbers.size / 2, i => Vector { x: numbers[2 * i], y: numbers[2 * i + 1] })
  })
}

fn style_of(tab: BrowserTab, selector: Str) -> Text {
  (tab.attribute(css(selector), "style") else "").replace(":", " ").replace("%", " ")
}

// This goes by the page's shapes and transforms, and asks the lion nothing.
fn percent_that_looks_hidden(tab: BrowserTab) -> F64 {
  (floor_bands, coat_bands) = (polygons_of(tab, "#floor path"), polygons_of(tab, "#coat-0 path"))
  [x, y, degrees] = numbers_in(placement(tab, ".tile")) else panic("the tile isn't placed")
  [lift_degrees, lift_x, lift_y] =
    numbers_in(placement(tab, "#coat-0 path")) else panic("nor is the coat")
  pose = Pose { position: Vector { x, y }, angle: degrees.to_radians() }
  benches = long_benches.room().benches
  matches = tile.rim.count(point => {
    in_coat = point.turned(-lift_degrees.to_radians()) - Vector { x: lift_x, y: lift_y }
    on_floor = pose.place(point)
    is_covered = benches.any(bench => bench.has(on_floor))
    is_covered or is_inside(in_coat, coat_bands) == is_inside(on_floor, floor_bands)
  })

  F64(matches) / 3.0
}

test "the figure in the roster agrees with the stripes that are drawn" {
  tab = open_game()
  enter(tab, "The Long Benches")
  make(tab, perfect_flicks(long_benches)[0].spun_by(each(0, 6, 70)))
  shown = numbers_in(roster(tab)[0].replace("%", ""))[0]
  expect shown.is_near(percent_that_looks_hidden(tab), 1.5)
  expect numbers_in(style_of(tab, ".meter .fill")) == [shown]
  expect numbers_in(style_of(tab, ".meter .mark")) == [80.0]
}
