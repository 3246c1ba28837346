import ./geometry { Polygon, Vector }

// A point is inside if a ray from it crosses the sides an odd number of times, as SVG's even-odd
// rule has it.
pub fn is_inside(point: Vector, polygons: [Polygon]) -> Bool {
  var crossings = 0
  for polygon in polygons {
    for i, a in polygon {
      b = polygon[(i + 1) % polygon.size]
      if (a.y > point.y) == (b.y > point.y) { continue }
      if point.x < a.x + (point.y - a.y) * (b.x - a.x) / (b.y - a.y) { crossings += 1 }
    }
  }

  crossings % 2 == 1
}
