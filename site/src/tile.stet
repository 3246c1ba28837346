// The shape of a zebra tile. It faces right, and turns about the origin.
import math { pi }
import ./geometry { Disc, Polygon, Vector, shortest_turn }

// These go clockwise from the muzzle, and are rounded off to make the outline.
const corners: List<(Int, Int)> = [
  // The face, the ear and the mane.
  (97, -28), (93, -39), (76, -61), (71, -66), (74, -84), (69, -83), (61, -71), (58, -79),
  (43, -73), (29, -59), (18, -42), (15, -31),
  // The back and the tail.
  (-10, -24), (-38, -31), (-58, -29), (-68, -20), (-80, -15), (-87, 0), (-93, 17), (-88, 33),
  (-79, 19), (-79, 3), (-73, -6),
  // The hind legs.
  (-70, 10), (-67, 24), (-75, 37), (-73, 58), (-75, 67), (-58, 67), (-61, 57), (-60, 42),
  (-50, 29), (-48, 42), (-42, 58), (-42, 67), (-25, 67), (-30, 56), (-34, 41), (-30, 23),
  // The belly and the forelegs.
  (-10, 29), (8, 25), (9, 44), (7, 58), (5, 67), (22, 67), (20, 57), (22, 43), (25, 27),
  (32, 43), (35, 58), (34, 67), (51, 67), (47, 56), (44, 39),
  // The chest and the jaw.
  (42, 18), (50, 2), (54, -17), (60, -31), (70, -26), (83, -18), (93, -19),
]

pub const outline: Polygon = rounded(rounded(corners.map(((x, y)) => point(x, y))))

// The lion looks at this many places, which are evenly spaced along the outline.
pub const rim_size = 300
pub const rim: Polygon = spaced_along(outline, rim_size)

// Tiles bump as if they were made of these discs, which between them cover the outline.
pub const bumpers: List<Disc> = [
  (-60, 52, 20), (-55, 13, 39), (-40, 26, 43), (-38, 15, 50), (-30, 13, 46), (19, 40, 32),
  (21, -4, 33), (36, -30, 26), (37, 55, 17), (54, -49, 30), (66, -72, 14), (80, -33, 19),
].map(((x, y, radius)) => Disc { center: point(x, y), radius: F64(radius) })

// No bumper reaches further than this from the origin.
pub const reach = 112.0

// The line that's drawn round a tile keeps this near to the places of its rim.
const line_reach = 2.5

// Whether a spot is on the tile or its line. Seen from inside, the outline goes a whole turn round.
pub fn covers(spot: Vector) -> Bool {
  bearings = outline.map(corner => (corner - spot).angle())
  count = bearings.size
  turns = List.filled_by(count, i => shortest_turn(bearings[i], bearings[(i + 1) % count]))
  turns.sum().abs() > pi or rim.any(place => place.distance_to(spot) <= line_reach)
}

fn point(x: Int, y: Int) -> Vector { Vector { x: F64(x), y: F64(y) } }

// Cuts off each corner, a quarter of the way along its two sides.
fn rounded(polygon: [Vector]) -> Polygon {
  var points = Polygon()
  for i, start in polygon {
    end = polygon[(i + 1) % polygon.size]
    points.push(start.toward(end, 0.25))
    points.push(start.toward(end, 0.75))
  }

  points
}

fn spaced_along(polygon: [Vector], count: Int) -> Polygon {
  sides = List.filled_by(polygon.size, i => (polygon[i], polygon[(i + 1) % polygon.size]))
  spacing = sides.sum(((start, end)) => start.distance_to(end)) / F64(count)
  var points = Polygon(), ahead = spacing / 2.0
  for (start, end) in sides {
    length = start.distance_to(end)
    while ahead < length {
      points.push(start.toward(end, ahead / length))
      ahead += spacing
    }

    ahead -= length
  }

  points
}
