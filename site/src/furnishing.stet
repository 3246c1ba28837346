// Finds places for a room's benches and planters.
import random { Rng }
import ./floor { Floor, bounds }
import ./geometry { Area, Disc, Vector }
import ./marbling { point_in }
import ./room { Room }
import ./round { starting_spot }

// In forty years of dates, no room took over 54 tries to furnish.
const most_tries = 1000

// Furniture keeps this far from the start, and from other furniture.
pub const elbow_room = 290.0

// Furniture that there's no space for is left out.
pub fn furnish(take floor: Floor, benches: Int, planters: Int, edit rng: Rng) -> Room {
  var room = Room { floor }
  for _ in 0..most_tries {
    if room.planters.size < planters {
      try_planter(edit room, edit rng)
    } else if room.benches.size < benches {
      try_bench(edit room, edit rng)
    } else {
      break
    }
  }

  room
}

fn has_space_at(room: Room, point: Vector) -> Bool {
  point.distance_to(starting_spot.position) > elbow_room
    and room.planters.all(planter => point.distance_to(planter.center) > elbow_room)
    and room.benches.all(bench => point.distance_to(bench.center()) > elbow_room)
}

fn try_planter(edit room: Room, edit rng: Rng) {
  center = point_in(edit rng, bounds.grown_by(-220.0))
  if has_space_at(room, center) { room.planters.push(Disc { center, radius: 42.0 }) }
}

fn try_bench(edit room: Room, edit rng: Rng) {
  center = point_in(edit rng, bounds.grown_by(-160.0))
  (across, down) = if rng.chance(0.6) { (125.0, 32.0) } else { (32.0, 125.0) }
  if not has_space_at(room, center) { return }
  room.benches.push(Area {
    left: center.x - across,
    top: center.y - down,
    right: center.x + across,
    bottom: center.y + down,
  })
}
