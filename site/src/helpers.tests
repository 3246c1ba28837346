import random { Rng }
import ./flick { Flick }
import ./floor { Floor, bounds }
import ./geometry { Disc, Polygon, Pose, Vector }
import ./room { Room }
import ./tile { outline }

// A point is inside if a ray from it crosses the sides an odd number of times, as SVG's even-odd
// rule has it.
pub fn is_inside(point: Vector, polygons: [Polygon]) -> Bool {
  var crossings = 0
  for polygon in polygons {
    for i, a in polygon {
      b = polygon[(i + 1) % polygon.size]
      if (a.y > point.y) == (b.y > point.y) { continue }
      if point.x < a.x + (point.y - a.y) * (b.x - a.x) / (b.y - a.y) { crossings += 1 }
    }
  }

  crossings % 2 == 1
}

pub fn at(x: F64, y: F64) -> Pose { Pose { position: Vector { x, y } } }

// `widest` is the most that its direction can be to either side.
pub fn random_flick(edit rng: Rng, widest: Int = 900) -> Flick {
  Flick {
    direction: rng.between(-widest, widest),
    strength: rng.between(0, 1000),
    spin: rng.between(-360, 360),
  }
}

// A bare room with upright stripes, each 20 wide.
pub const striped = Room {
  floor: Floor {
    weave: :stripes(0.0),
    edges: List.filled_by(62, i => F64(i) * 20.0 - 600.0),
    stirs: [],
  },
}

// This goes by the outlines that are drawn, and not by the discs that the tiles bump with.
pub fn expect_no_overlaps(poses: [Pose], planters: [Disc]) {
  outlines = poses.map(pose => outline.map(point => pose.place(point)))
  for i, points in outlines {
    expect points.all(point => bounds.has(point))
    for pot in planters {
      expect points.all(point => point.distance_to(pot.center) > pot.radius)
    }

    for j in 0..i {
      if poses[i].position.distance_to(poses[j].position) > 230.0 { continue }
      expect not points.any(point => is_inside(point, [outlines[j]]))
    }
  }
}
