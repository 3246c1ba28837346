// Where the lion walks. Its pose is that of its head, and its body trails behind.
import math { pi, tau }
import ./floor { bounds }
import ./geometry { Disc, Pose, Vector }

pub const nose_length = 62.0
const body_length = 150.0
const berth = 60.0
const steps = 80

pub const entrance = Pose { position: Vector { x: 600.0, y: -110.0 }, angle: pi / 2.0 }
pub const way_out = Pose { position: Vector { x: 600.0, y: -330.0 }, angle: -pi / 2.0 }

// The lion puts its nose to a spot from outside the zebra, as far as the walls and planters allow.
pub fn stand_at(spot: Vector, zebra: Vector, planters: [Disc]) -> Pose {
  toward_zebra = (zebra - spot).angle()
  stances = List.filled_by(24, i => {
    angle = toward_zebra + F64(if i % 2 == 0 { i / 2 } else { -(i + 1) / 2 }) * tau / 24.0
    Pose { position: spot - Vector.at_angle(angle) * nose_length, angle }
  })

  stances.first_where(stance => has_room(stance, planters)) else stances[0]
}

fn has_room(stance: Pose, planters: [Disc]) -> Bool {
  [0.0, -body_length / 2.0, -body_length].all(x => {
    part = stance.place(Vector { x })
    bounds.has(part) and planters.all(pot => part.distance_to(pot.center) > pot.radius + berth)
  })
}

// Returns the poses of a walk, which swings round so as to arrive facing the right way.
pub fn walk(from: Pose, to: Pose, planters: [Disc]) -> List<Pose> {
  approach = bounds.nearest_to(to.place(Vector { x: -2.0 * body_length }))
  var poses: List<Pose> = [from]
  for step in 1..steps {
    share = F64(step) / F64(steps)
    on_curve =
      from.position.toward(approach, share).toward(approach.toward(to.position, share), share)
    head = clear_of(planters, on_curve)
    hips = poses[step - 1].place(Vector { x: -body_length })
    trailing = Pose { position: head, angle: (head - hips).angle() }
    poses.push(trailing.toward(Pose { position: head, angle: to.angle }, share.powi(8)))
  }

  poses + [to]
}

fn clear_of(planters: [Disc], point: Vector) -> Vector {
  pot = planters.first_where(pot => point.distance_to(pot.center) < pot.radius + berth)
    else return point
  pot.center + Vector.at_angle((point - pot.center).angle()) * (pot.radius + berth)
}

pub fn length_of(route: [Pose]) -> F64 {
  var length = 0.0
  for i in 1..route.size {
    length += route[i - 1].position.distance_to(route[i].position)
  }

  length
}

// Returns the pose that's this far along a route.
pub fn along(route: [Pose], distance: F64) -> Pose {
  var left = distance
  for i in 1..route.size {
    stride = route[i - 1].position.distance_to(route[i].position)
    if left < stride { return route[i - 1].toward(route[i], left / stride) }
    left -= stride
  }

  route[route.size - 1]
}
