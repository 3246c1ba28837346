// What a gallery is, and the puzzle that it sets. `tour` and `daily` have the galleries themselves.
import random
import ./flick { Flick }
import ./furnishing { furnish }
import ./lion { Percent }
import ./marbling { Style, marble }
import ./room { Room }
import ./round { Puzzle, Sleeper, Turn, Zebra }
import ./search { find_perfect_flicks }

// How much the player is shown while aiming. A preview is whatever tells how well a flick would
// hide a zebra: the ghost's stripes, the floor in the close-up, and the labels.
pub table Guide | chalks_every_spot: Bool | has_previews: Bool {
  chalk         | true                    | true
  ghost         | false                   | true
  outline       | false                   | false
}

// There's a zebra for each inspection, and a name for each zebra.
pub type HerdSize = Int where 3 <= it <= 5

pub data Gallery {
  key id: Text,
  title: Text,
  motto: Text,
  seed: Int,
  style: Style,
  zebras: HerdSize,  // This counts the sleepers too.
  needed: Percent,
  guide: Guide = :ghost,
  peeks: Int = 2,
  benches: Int = 0,
  planters: Int = 0,
  sleepers: List<Sleeper> = [],

  // If these aren't written out, they're searched for.
  perfect_flicks: List<Flick>? = none,
}
  where match perfect_flicks {
    some(flicks) => sleepers.size + flicks.size == zebras
    none => sleepers.is_empty()
  }

pub fn Gallery.flick_count(self) -> Int { @zebras - @sleepers.size }

pub fn Gallery.has_turn(self, turn: Turn) -> Bool { Int(turn) < @flick_count() }

const names: List<Text> = ["Zuri", "Ziggy", "Zola", "Zeb", "Zinnia"]

pub fn Gallery.room(self) -> Room {
  claim terminates
  claim never panics

  var rng = random.stream(@seed, 0)
  floor = marble(@style, edit rng)
  furnish(floor, @benches, @planters, edit rng)
}

pub fn Gallery.puzzle(self) -> Puzzle {
  claim terminates
  claim never panics except [round.start_among]
  claim identical(result.room, @room()) and result.herd.size == @zebras and result.needed == @needed
  claim identical(result.sleepers, @sleepers) and result.perfect_flicks.size == @flick_count()
  claim result.is_winnable()

  room = @room()
  flicks = @perfect_flicks else find_perfect_flicks(room, @zebras, @seed)

  // Each coat is copied from where a real flick stops, so every hiding spot can be reached.
  homes = round.rest_after(room.planters, @sleepers, flicks)
  herd = List.filled_by(@zebras, i => Zebra { name: names[i], home: homes[i] })
  Puzzle { room, herd, needed: @needed, sleepers: @sleepers, perfect_flicks: flicks }
}
