// The floor's pattern, which is made as paper is marbled: plain bands are laid down, and then
// stirred. Every stir can be undone, so the color of a point is found by unstirring it, and a band
// is drawn by stirring its edges.
import math { tau }
import ./geometry { Area, Polygon, Vector }

pub const bounds = Area { left: 0.0, top: 0.0, right: 1200.0, bottom: 900.0 }

// The plain bands reach this far from their center, so that no stir uncovers a corner of the room.
pub const span = 1300.0

pub type Shade = black | white

pub type Weave = stripes(angle: F64) | rings(center: Vector)

pub type Stir =
  | wave(angle: F64, height: F64, length: F64, phase: F64)
  | whirl(center: Vector, radius: F64, twist: F64)

// `edges` says how far across the weave each change of color comes, in rising order. The floor is
// black from the first to the second, from the third to the fourth, and so on.
pub data Floor { weave: Weave, edges: List<F64>, stirs: List<Stir> }

// An amount of 1 does the stir, and -1 undoes it. That's exact, because a wave moves a point along
// its crest and a whirl moves it round its center, and neither changes how hard it's pushed.
fn Stir.move(self, point: Vector, amount: F64) -> Vector {
  match self {
    :wave(angle, height, length, phase) => {
      along = Vector.at_angle(angle)
      push = height * (point.dot(along) * tau / length + phase).sin()
      point + along.quarter_turned() * (push * amount)
    }
    :whirl(center, radius, twist) => {
      offset = point - center
      pull = (-offset.dot(offset) / (radius * radius)).exp()
      center + offset.turned(twist * pull * amount)
    }
  }
}

fn Weave.distance_across(self, point: Vector) -> F64 {
  match self {
    :stripes(angle) => (point - bounds.center()).dot(Vector.at_angle(angle))
    :rings(center) => point.distance_to(center)
  }
}

// As `along` goes from 0 to 1, this runs the whole length of a plain stripe or ring.
fn Weave.point(self, across: F64, along: F64) -> Vector {
  match self {
    :stripes(angle) => {
      bounds.center() + Vector { x: across, y: (2.0 * along - 1.0) * span }.turned(angle)
    }
    :rings(center) => center + Vector.at_angle(along * tau) * across
  }
}

pub fn Floor.shade_at(self, point: Vector) -> Shade {
  var plain = point
  for stir in reverse @stirs { plain = stir.move(plain, -1.0) }
  across = @weave.distance_across(plain)
  if @edges.partition_point(edge => edge <= across) % 2 == 1 { :black } else { :white }
}

fn Floor.edge_point(self, across: F64, along: F64) -> Vector {
  var point = @weave.point(across, along)
  for stir in @stirs { point = stir.move(point, 1.0) }
  point
}

// An edge is traced in this many pieces, and each is halved until it's this close to the curve.
const first_pieces = 64
const most_halvings = 6
const smoothness = 0.1

// Adds the points of an edge that come after `from`, up to and including `to`.
fn Floor.trace(self, across: F64, from: F64, to: F64, halvings: Int, edit points: Polygon) {
  middle = (from + to) / 2.0
  (start, end) = (@edge_point(across, from), @edge_point(across, to))
  is_bent = @edge_point(across, middle).distance_to(start.toward(end, 0.5)) > smoothness
  is_in_sight = bounds.grown_by(2.0 * start.distance_to(end)).has(start)

  // A piece that's shaped like an S has its middle on the straight line, so all are halved once.
  if is_in_sight and halvings < most_halvings and (is_bent or halvings == 0) {
    @trace(across, from, middle, halvings + 1, edit points)
    @trace(across, middle, to, halvings + 1, edit points)
  } else {
    points.push(end)
  }
}

fn Floor.edge(self, across: F64) -> Polygon {
  var points: Polygon = [@edge_point(across, 0.0)]
  for piece in 0..first_pieces {
    (from, to) = (F64(piece) / F64(first_pieces), F64(piece + 1) / F64(first_pieces))
    @trace(across, from, to, 0, edit points)
  }

  points
}

// Returns the outline of each black band in the room.
pub fn Floor.black_bands(self) -> List<Polygon> {
  claim terminates

  var bands = List<Polygon>()
  for i in 1..@edges.size by 2 {
    bands.push(@edge(@edges[i - 1]) + @edge(@edges[i]).reversed())
  }

  crop(bands, bounds)
}

// Drops the parts of the bands that are well outside an area, and changes nothing inside it.
pub fn crop(bands: [Polygon], area: Area) -> List<Polygon> {
  bands.map(band => without_far_corners(band, area)).filter(band => band.size >= 3)
}

// A corner can be cut off unseen if it and both of its neighbors are beyond one side of the area.
fn without_far_corners(band: Polygon, area: Area) -> Polygon {
  var kept = Polygon()
  for point in band {
    while kept.size >= 2
        and are_beyond_one_side([kept[kept.size - 2], kept[kept.size - 1], point], area) {
      _ = kept.pop()
    }

    kept.push(point)
  }

  kept
}

fn are_beyond_one_side(points: [Vector], area: Area) -> Bool {
  points.all(point => point.x < area.left)
    or points.all(point => point.x > area.right)
    or points.all(point => point.y < area.top)
    or points.all(point => point.y > area.bottom)
}
