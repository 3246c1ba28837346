import random
import ./helpers { is_inside }
import ./marbling { Style, marble, point_in }

test "plain stripes change color at each edge" {
  floor = Floor { weave: :stripes(0.0), edges: [-20.0, 0.0, 50.0, 60.0], stirs: [] }
  shades = [570.0, 590.0, 610.0, 655.0, 670.0].map(x => floor.shade_at(Vector { x, y: 77.0 }))
  expect shades == [:white, :black, :white, :black, :white]
}

test "a wave carries the stripes with it" {
  wave = Stir.wave(tau / 4.0, 30.0, 400.0, 0.0)
  floor = Floor { weave: :stripes(0.0), edges: [0.0, 10.0], stirs: [wave] }
  expect floor.shade_at(Vector { x: 605.0, y: 200.0 }) == :black
  expect floor.shade_at(Vector { x: 605.0, y: 100.0 }) == :white
  expect floor.shade_at(Vector { x: 575.0, y: 100.0 }) == :black
}

fn is_on_an_edge(floor: Floor, point: Vector) -> Bool {
  List
    .filled_by(8, i => point + Vector.at_angle(F64(i) * tau / 8.0) * 0.4)
    .any(near => floor.shade_at(near) != floor.shade_at(point))
}

// The lion goes by `shade_at`, and the player by the bands that are drawn.
test "the bands that are drawn are black just where the floor is" (seed: u16, has_rings: Bool) {
  var rng = random.new(seed)
  floor = marble(Style { band_width: 24.0, has_rings, waves: 3, whirls: seed % 4 }, edit rng)
  patch = Area.around(point_in(edit rng, bounds.grown_by(-110.0)), 110.0)
  bands = floor.black_bands()
  for (area, drawn) in [(bounds, bands), (patch, crop(bands, patch))] {
    for _ in 0..40 {
      point = point_in(edit rng, area)
      expect is_inside(point, drawn) == (floor.shade_at(point) == :black)
        or is_on_an_edge(floor, point)
    }
  }
}

test "the bands reach into every corner of the room" (seed: u16, has_rings: Bool) {
  var rng = random.new(seed)
  floor = marble(Style { band_width: 34.0, has_rings, waves: 3, whirls: 3 }, edit rng)
  for (x, y) in [(0.0, 0.0), (1200.0, 0.0), (0.0, 900.0), (1200.0, 900.0)] {
    var plain = Vector { x, y }
    for stir in reverse floor.stirs { plain = stir.move(plain, -1.0) }
    center = if floor.weave is :rings(middle) { middle } else { bounds.center() }
    expect plain.distance_to(center) < span - 50.0
  }
}
