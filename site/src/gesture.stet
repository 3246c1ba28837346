// What a drag on the floor does to the aim. That depends on where it begins.
import ./flick { Flick }
import ./geometry { Pose, Vector, shortest_turn }
import ./tile

// A ring is drawn round the target, and dragging it sets the spin.
pub const ring_radius = 140.0
const ring_grip = 36.0

// The ring's line and its knob are drawn on top of the waiting zebra, and reach this far.
const line_reach = 6.0
const knob_reach = 23.0

// A zebra slides this many times as far as it's pulled back, and a shorter pull than this is a
// slip.
const pull_gain = 6.0
const least_pull = 16.0

// A finger is blunt, so a ghost that it has taken hold of follows at this share of its speed.
const finger_gain = 0.5

pub type Hold = zebra | ghost | ring | floor

pub type Gesture {
  pub readonly hold: Hold,
  pub readonly before: Flick,
  pub readonly flick: Flick,
  start: Vector,
  grabbed_at: Vector,
  pointer: Vector,
  gain: F64,
  turned: F64 = 0.0,
}

// The ring stays where the flick is aimed, but a bump can take the ghost anywhere.
pub fn hold_at(point: Vector, start: Vector, flick: Flick, ghost: Pose) -> Hold {
  target = start + flick.travel()
  from_target = point.distance_to(target)
  from_knob = point.distance_to(target + Vector.at_angle(flick.turn()) * ring_radius)
  if (from_target - ring_radius).abs() <= line_reach or from_knob <= knob_reach { return :ring }
  if point.distance_to(start) <= tile.reach { return :zebra }
  if from_target < ring_radius - ring_grip or tile.covers(ghost.unplace(point)) { return :ghost }
  if from_target <= ring_radius + ring_grip { :ring } else { :floor }
}

pub fn Gesture.new(
  point: Vector,
  start: Vector,
  flick: Flick,
  ghost: Pose,
  is_finger: Bool = false,
) -> Gesture {
  // A press on the ghost leaves the aim as it was.
  claim if tile.covers(ghost.unplace(point)) { result.flick == flick }

  var gesture = Gesture {
    hold: hold_at(point, start, flick, ghost),
    before: flick,
    flick,
    start,
    grabbed_at: point,
    pointer: point,
    gain: if is_finger { finger_gain } else { 1.0 },
  }

  if gesture.hold == :floor { gesture.move_to(point) }
  gesture
}

pub fn Gesture.move_to(edit self, point: Vector) {
  target = @start + @before.travel()
  @turned += shortest_turn((@pointer - target).angle(), (point - target).angle())
  @pointer = point
  moved = point - @grabbed_at
  @flick = match @hold {
    :floor => @before.with_travel(point - @start)
    :ring => @before.spun_by(@turned.to_degrees().round().to_int_clamped(-36_000, 36_000))
    :ghost if moved.length() == 0.0 => @before
    :ghost => @before.with_travel(@before.travel() + moved * @gain)
    :zebra if @pull() is some(pull) => @before.with_travel(pull * -pull_gain)
    :zebra if moved.length() < least_pull => @before
    :zebra => @before.with_travel(moved)
  }
}

// Returns how far the zebra has been pulled back, if letting go would flick it.
pub fn Gesture.pull(self) -> Vector? {
  moved = @pointer - @grabbed_at
  if @hold == :zebra and moved.y >= 0.0 and moved.length() >= least_pull { moved } else { none }
}

// The wheel and the keys can change the spin while the other hand goes on dragging.
pub fn Gesture.spin_by(edit self, degrees: Int) {
  @before = @before.spun_by(degrees)
  @flick = @flick.spun_by(degrees)
}
