// The three things that a player chooses. They're whole numbers, so a flick can be repeated
// exactly.
import math { pi }
import ./geometry { Pose, Vector }

pub const most_direction = 900
pub const most_strength = 1000
pub const most_spin = 360

// Tenths of a degree to the right of straight ahead.
pub type Direction = Int where -most_direction <= it <= most_direction

// How far the tile would slide with nothing in its way.
pub type Strength = Int where 0 <= it <= most_strength

// How many degrees it would turn clockwise meanwhile.
pub type Spin = Int where -most_spin <= it <= most_spin

pub data Flick { direction: Direction = 0, strength: Strength = 300, spin: Spin = 0 }

pub fn Flick.travel(self) -> Vector {
  Vector.at_angle((F64(@direction) / 10.0).to_radians() - pi / 2.0) * F64(@strength)
}

pub fn Flick.turn(self) -> F64 { F64(@spin).to_radians() }

// Returns where a tile would stop with nothing in its way.
pub fn Flick.target(self, start: Pose) -> Pose {
  Pose { position: start.position + @travel(), angle: start.angle + @turn() }
}

// Returns the flick with the same spin that comes closest to sliding this way. None goes backward.
pub fn Flick.with_travel(self, travel: Vector) -> Flick {
  forward = if travel.y < 0.0 { -travel.y } else { 0.0 }
  tenths = travel.x.atan2(forward).to_degrees() * 10.0
  Flick {
    direction: tenths.round().to_int_clamped(-most_direction, most_direction),
    strength: travel.x.hypot(forward).round().to_int_clamped(0, most_strength),
    spin: @spin,
  }
}

pub fn Flick.adjusted(self, direction: Int = 0, strength: Int = 0) -> Flick {
  Flick {
    direction: (@direction + direction).clamp(-most_direction, most_direction),
    strength: (@strength + strength).clamp(0, most_strength),
    spin: @spin,
  }
}

// Past the limit, the spin drops a whole turn, which leaves the tile lying the same way.
pub fn Flick.spun_by(self, degrees: Int) -> Flick {
  spin = @spin + degrees
  Flick { ..self, spin: Spin.of(spin) else (spin % 360) }
}
