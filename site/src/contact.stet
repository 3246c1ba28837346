// Finds where a tile presses on a wall, a planter or another tile.
import ./floor { bounds }
import ./geometry { Disc, Pose, Vector }
import ./tile { bumpers, reach }

// The tile has to move `depth` along `normal` to be clear.
pub data Contact { point: Vector, normal: Vector, depth: F64 }

// Anything shallower than this is rounding, left by the last push.
const slack = 0.01

fn bumpers_at(pose: Pose) -> List<Disc> {
  bumpers.map(disc => Disc { ..disc, center: pose.place(disc.center) })
}

pub fn with_walls(pose: Pose) -> Contact? {
  if bounds.grown_by(-reach).has(pose.position) { return none }
  var deepest: Contact? = none
  for disc in bumpers_at(pose) {
    inward = bounds.grown_by(-disc.radius).nearest_to(disc.center) - disc.center
    keep_deeper(edit deepest, disc, inward, inward.length())
  }

  deepest
}

pub fn with_planter(pose: Pose, planter: Disc) -> Contact? {
  if pose.position.distance_to(planter.center) > reach + planter.radius { return none }
  between(bumpers_at(pose), [planter])
}

pub fn with_tile(pose: Pose, other: Pose) -> Contact? {
  if pose.position.distance_to(other.position) > 2.0 * reach { return none }
  between(bumpers_at(pose), bumpers_at(other))
}

pub fn is_clear(pose: Pose, planters: [Disc], others: [Pose]) -> Bool {
  with_walls(pose) is none
    and planters.all(planter => with_planter(pose, planter) is none)
    and others.all(other => with_tile(pose, other) is none)
}

fn between(discs: [Disc], obstacles: [Disc]) -> Contact? {
  var deepest: Contact? = none
  for disc in discs {
    for obstacle in obstacles {
      away = disc.center - obstacle.center
      keep_deeper(edit deepest, disc, away, disc.radius + obstacle.radius - away.length())
    }
  }

  deepest
}

fn keep_deeper(edit deepest: Contact?, disc: Disc, away: Vector, depth: F64) {
  if depth <= (deepest?.depth else slack) or away.length() == 0.0 { return }
  normal = away / away.length()
  deepest = Contact { point: disc.center - normal * disc.radius, normal, depth }
}
