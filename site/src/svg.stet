// Writes shapes and poses as SVG's attributes want them.
import ./geometry { Area, Polygon, Pose, Vector }

fn pair(point: Vector) -> Text { "{point.x.round_to(2)} {point.y.round_to(2)}" }

pub fn line_through(points: [Vector]) -> Text {
  if points.is_empty() { "" } else { "M" + points.map(pair).join(" ") }
}

pub fn shapes(polygons: [Polygon]) -> Text {
  polygons.map(polygon => line_through(polygon) + "Z").join("")
}

pub fn moved_to(point: Vector) -> Text { "translate({pair(point)})" }

pub fn placed_at(pose: Pose) -> Text {
  "{moved_to(pose.position)} rotate({pose.angle.to_degrees().round_to(3)})"
}

// This is the opposite of `placed_at`, and brings what lies at a pose to the origin.
pub fn lifted_from(pose: Pose) -> Text {
  "rotate({(-pose.angle).to_degrees().round_to(3)}) {moved_to(pose.position * -1.0)}"
}

pub fn view_box(area: Area) -> Text {
  "{pair(Vector { x: area.left, y: area.top })} {area.width().round_to(2)} {area.height().round_to(2)}"
}

expect shapes([[Vector {}, Vector { x: 1.234 }, Vector { y: 2.0 }]]) == "M0 0 1.23 0 0 2Z"
