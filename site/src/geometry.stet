// Points and placements in the plane. As on the screen, y points down and angles turn clockwise.
import math { pi, tau }

pub data Vector { x: F64 = 0.0, y: F64 = 0.0 }
pub Vector is vector

pub fn Vector.at_angle(angle: F64) -> Vector { Vector { x: angle.cos(), y: angle.sin() } }

pub fn Vector.dot(self, other: Vector) -> F64 { @x * other.x + @y * other.y }
pub fn Vector.cross(self, other: Vector) -> F64 { @x * other.y - @y * other.x }
pub fn Vector.length(self) -> F64 { @dot(self).sqrt() }
pub fn Vector.distance_to(self, other: Vector) -> F64 { (other - self).length() }
pub fn Vector.angle(self) -> F64 { @y.atan2(@x) }
pub fn Vector.quarter_turned(self) -> Vector { Vector { x: -@y, y: @x } }
pub fn Vector.toward(self, other: Vector, share: F64) -> Vector { self + (other - self) * share }

pub fn Vector.turned(self, angle: F64) -> Vector {
  self * angle.cos() + @quarter_turned() * angle.sin()
}

// Where something lies, and how far it has been turned, in radians.
pub data Pose { position: Vector = Vector {}, angle: F64 = 0.0 }

// Finds where a point of the thing's own drawing lies on the floor.
pub fn Pose.place(self, point: Vector) -> Vector { @position + point.turned(@angle) }

// Finds which point of the thing's own drawing lies at a point of the floor.
pub fn Pose.unplace(self, point: Vector) -> Vector { (point - @position).turned(-@angle) }

// Returns a pose part of the way to another, turning the shorter way round.
pub fn Pose.toward(self, other: Pose, share: F64) -> Pose {
  Pose {
    position: @position.toward(other.position, share),
    angle: @angle + shortest_turn(@angle, other.angle) * share,
  }
}

pub fn shortest_turn(from: F64, to: F64) -> F64 { (to - from + pi).floor_mod(tau) - pi }

// An upright rectangle.
pub data Area { left: F64, top: F64, right: F64, bottom: F64 }

pub fn Area.around(center: Vector, reach: F64) -> Area {
  Area { left: center.x, top: center.y, right: center.x, bottom: center.y }.grown_by(reach)
}

pub fn Area.width(self) -> F64 { @right - @left }
pub fn Area.height(self) -> F64 { @bottom - @top }
pub fn Area.center(self) -> Vector { Vector { x: @left + @right, y: @top + @bottom } / 2.0 }

pub fn Area.grown_by(self, margin: F64) -> Area {
  Area {
    left: @left - margin,
    top: @top - margin,
    right: @right + margin,
    bottom: @bottom + margin,
  }
}

pub fn Area.has(self, point: Vector) -> Bool {
  @left <= point.x <= @right and @top <= point.y <= @bottom
}

pub fn Area.nearest_to(self, point: Vector) -> Vector {
  Vector { x: point.x.clamp(@left, @right), y: point.y.clamp(@top, @bottom) }
}

pub data Disc { center: Vector, radius: F64 }

// A closed shape, whose last corner joins its first.
pub type Polygon = List<Vector>
