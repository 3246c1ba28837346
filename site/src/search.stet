// Searches a room for its herd: flicks that are fair to ask for, and stop on handsome stripes.
import random { Rng }
import ./flick { Flick }
import ./floor { bounds }
import ./furnishing { elbow_room }
import ./gallery { HerdSize }
import ./geometry { Area, Pose, Vector }
import ./marbling { point_in }
import ./room { Room }
import ./round { starting_spot }
import ./slide { simulate_flick }
import ./tile

// In forty years of dates, no herd took over 4 tries to find.
const most_tries = 20

// If the search gives up, the herd just fans out. That's less pretty, but can still be won.
pub const spare_flicks: List<Flick> = [
  Flick { direction: -330, strength: 740 },
  Flick { direction: 330, strength: 740 },
  Flick { direction: 0, strength: 600 },
  Flick { direction: -700, strength: 460 },
  Flick { direction: 700, strength: 460 },
]

pub fn find_perfect_flicks(room: Room, size: HerdSize, seed: Int) -> List<Flick> {
  claim result.size == size

  var rng = random.stream(seed, 1)
  for _ in 0..most_tries {
    if try_herd(room, size, edit rng) is some(flicks) { return flicks }
  }

  spare_flicks[..size]
}

// Returns a fair flick for each zebra, or none if the earlier zebras leave no way through.
fn try_herd(room: Room, size: HerdSize, edit rng: Rng) -> List<Flick>? {
  claim if result is some(flicks) { flicks.size == size }

  var flicks = List<Flick>(), homes = List<Pose>()
  for _ in 0..600 {
    // The far spots are filled first, so that they aren't walled off.
    lowest = 300.0 + 400.0 * F64(flicks.size) / F64(size - 1)
    target = point_in(edit rng, Area { ..bounds.grown_by(-tile.reach), bottom: lowest })
    flick = Flick { spin: rng.between(-179, 180) }.with_travel(target - starting_spot.position)
    if not has_upright_stripes(room, flick.target(starting_spot)) { continue }
    if not is_fair(room, homes, flick) { continue }

    flicks.push(flick)
    if flicks.size == size { return flicks }
    homes = simulate_flick(room.planters, homes, starting_spot, flick).rest
  }

  none
}

// A coat looks like a zebra's if its stripes run down the body, and not along it.
pub fn has_upright_stripes(room: Room, home: Pose) -> Bool {
  along = color_changes(room, home, Vector { x: 1.0 })
  along >= 4 and along >= 2 * color_changes(room, home, Vector { y: 1.0 })
}

fn color_changes(room: Room, home: Pose, direction: Vector) -> Int {
  shades = List.filled_by(29, i => room.coat_at(home, direction * (F64(i) * 5.0 - 70.0)))
  List.filled_by(shades.size - 1, i => shades[i] != shades[i + 1]).count(is_change => is_change)
}

// A fair flick stops well away from the start and the other zebras, and touches nothing on the way,
// even if it's a degree out.
fn is_fair(room: Room, homes: [Pose], flick: Flick) -> Bool {
  target = flick.target(starting_spot).position
  target.distance_to(starting_spot.position) > elbow_room
    and homes.all(home => target.distance_to(home.position) > 2.0 * tile.reach)
    and [0, -10, 10].all(error => {
      simulate_flick(room.planters, homes, starting_spot, flick.adjusted(direction: error)).bumps
        .is_empty()
    })
}
