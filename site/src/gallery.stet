// The galleries that can be played, and how each is furnished and given its herd.
import random { Rng }
import time { Date }
import ./flick { Flick }
import ./floor { bounds }
import ./geometry { Area, Disc, Pose, Vector }
import ./lion { Percent }
import ./marbling { Style, marble, point_in }
import ./room { Room }
import ./round { Puzzle, Sleeper, Zebra, starting_spot }
import ./slide { simulate_flick }
import ./tile

// How much the player is shown while aiming: the ghost and its hiding spot, the ghost alone, or
// just the ghost's outline.
pub type Guide = chalk | ghost | outline

// There's a zebra for each inspection, and a name for each zebra.
pub type HerdSize = Int where 3 <= it <= 5

pub data Gallery {
  key id: Text,
  title: Text,
  motto: Text,
  seed: Int,
  style: Style,
  zebras: HerdSize,  // This counts the sleepers too.
  needed: Percent,
  guide: Guide = :ghost,
  peeks: Int = 2,
  benches: Int = 0,
  planters: Int = 0,
  sleepers: List<Sleeper> = [],

  // A nudge that forgives a shaky hand takes seconds to find, so a gallery with sleepers has its
  // perfect flicks written out. They suit only its own floor, and gallery.tests checks them.
  solution: List<Flick> = [],
} where sleepers.is_empty() or sleepers.size + solution.size == zebras

pub fn Gallery.flick_count(self) -> Int { @zebras - @sleepers.size }

pub const tour: List<Gallery> = [
  Gallery {
    id: "foyer",
    title: "The Foyer",
    motto: "A lion is on its way! Luckily, a kind curator has chalked each hiding spot on the floor.",
    seed: 40,
    style: Style { band_width: 26.0 },
    zebras: 3,
    needed: 70,
    guide: :chalk,
    peeks: 0,
  },
  Gallery {
    id: "river",
    title: "The River Room",
    motto: "No more chalk. Anywhere that the stripes carry on will do.",
    seed: 2,
    style: Style { band_width: 25.0 },
    zebras: 3,
    needed: 72,
  },
  Gallery {
    id: "rotunda",
    title: "The Rotunda",
    motto: "Four zebras, and still three inspections. The best hidden one is never checked.",
    seed: 3,
    style: Style { band_width: 24.0, has_rings: true },
    zebras: 4,
    needed: 74,
  },
  Gallery {
    id: "benches",
    title: "The Long Benches",
    motto: "The lion can't see under a bench. Tuck your worst side beneath one.",
    seed: 4,
    style: Style { band_width: 23.0, whirls: 1 },
    zebras: 4,
    needed: 80,
    benches: 3,
  },
  Gallery {
    id: "palms",
    title: "The Palm Court",
    motto: "Tiles bounce off the planters, and off each other.",
    seed: 5,
    style: Style { band_width: 23.0, waves: 3 },
    zebras: 4,
    needed: 80,
    planters: 2,
  },
  Gallery {
    id: "whirlpools",
    title: "The Whirlpools",
    motto: "A curl in a coat tells you where to look.",
    seed: 6,
    style: Style { band_width: 23.0, whirls: 3 },
    zebras: 5,
    needed: 78,
    peeks: 3,
    benches: 1,
  },
  Gallery {
    id: "thumbprint",
    title: "The Thumbprint",
    motto: "Fine lines, a crowded floor and a wide-awake lion.",
    seed: 7,
    style: Style { band_width: 19.0, has_rings: true, waves: 3, whirls: 2 },
    zebras: 5,
    needed: 80,
    peeks: 3,
    benches: 1,
    planters: 1,
  },
  Gallery {
    id: "closing",
    title: "Closing Time",
    motto: "The ghost has lost its stripes. Match the floor to the close-up by eye.",
    seed: 8,
    style: Style { band_width: 25.0, waves: 3, whirls: 2 },
    zebras: 4,
    needed: 78,
    guide: :outline,
    benches: 2,
    planters: 1,
  },
  Gallery {
    id: "dormitory",
    title: "The Dormitory",
    motto: "Zuri has dozed off in plain sight, and only a nudge will do.",
    seed: 11_675,
    style: Style { band_width: 27.0, waves: 3 },
    zebras: 3,
    needed: 70,
    guide: :chalk,
    peeks: 0,
    sleepers: [Sleeper { bed: lying_at(255.0, 439.0, -38.0), nudger: 1 }],
    solution: [
      Flick { direction: -424, strength: 635, spin: 103 },
      Flick { direction: 596, strength: 549, spin: -112 },
    ],
  },
  Gallery {
    id: "nursery",
    title: "The Night Nursery",
    motto: "One flick has to tuck in two: the sleeper, and the zebra that nudges it.",
    seed: 158,
    style: Style { band_width: 26.0, has_rings: true, whirls: 1 },
    zebras: 4,
    needed: 72,
    benches: 1,
    sleepers: [Sleeper { bed: lying_at(900.0, 491.0, -59.0), nudger: 1 }],
    solution: [
      Flick { direction: 562, strength: 550, spin: 117 },
      Flick { direction: -198, strength: 612, spin: 49 },
      Flick { direction: -428, strength: 296, spin: -17 },
    ],
  },
  Gallery {
    id: "midnight",
    title: "Midnight",
    motto: "Two are fast asleep, and the lion isn't one of them.",
    seed: 256,
    style: Style { band_width: 25.0, whirls: 2 },
    zebras: 5,
    needed: 74,
    peeks: 3,
    planters: 1,
    sleepers: [
      Sleeper { bed: lying_at(919.0, 407.0, -62.0), nudger: 3 },
      Sleeper { bed: lying_at(292.0, 533.0, -176.0), nudger: 4 },
    ],
    solution: [
      Flick { direction: -220, strength: 512, spin: -78 },
      Flick { direction: 497, strength: 566, spin: 129 },
      Flick { direction: -423, strength: 618, spin: 119 },
    ],
  },
]

fn lying_at(x: F64, y: F64, degrees: F64) -> Pose {
  Pose { position: Vector { x, y }, angle: degrees.to_radians() }
}

pub fn Gallery.next_in_tour(self) -> Gallery? {
  tour.get((try tour.find_where(gallery => gallery.id == @id)) + 1)
}

const names: List<Text> = ["Zuri", "Ziggy", "Zola", "Zeb", "Zinnia"]

// In forty years of dates, no room took over 54 tries to furnish, and no herd over 4 to find.
const most_furniture_tries = 1000
const most_herd_tries = 20

// Furniture that there's no space for is left out.
pub fn Gallery.room(self) -> Room {
  claim terminates
  claim never panics

  var rng = random.stream(@seed, 0)
  var room = Room { floor: marble(@style, edit rng) }
  for _ in 0..most_furniture_tries {
    if room.planters.size < @planters {
      try_planter(edit room, edit rng)
    } else if room.benches.size < @benches {
      try_bench(edit room, edit rng)
    } else {
      break
    }
  }

  room
}

pub fn Gallery.puzzle(self) -> Puzzle {
  claim terminates
  claim never panics except [round.start_among]
  claim identical(result.room, @room()) and result.herd.size == @zebras and result.needed == @needed
  claim identical(result.sleepers, @sleepers) and result.perfect_flicks.size == @flick_count()
  claim result.is_winnable()

  room = @room()
  flicks = @perfect_flicks(room)

  // Each coat is copied from where a real flick stops, so every hiding spot can be reached.
  homes = round.rest_after(room.planters, @sleepers, flicks)
  herd = List.filled_by(@zebras, i => Zebra { name: names[i], home: homes[i] })
  Puzzle { room, herd, needed: @needed, sleepers: @sleepers, perfect_flicks: flicks }
}

// If the search gives up, the herd just fans out. That's less pretty, but can still be won.
const spare_flicks: List<Flick> = [
  Flick { direction: -330, strength: 740 },
  Flick { direction: 330, strength: 740 },
  Flick { direction: 0, strength: 600 },
  Flick { direction: -700, strength: 460 },
  Flick { direction: 700, strength: 460 },
]

fn Gallery.perfect_flicks(self, room: Room) -> List<Flick> {
  claim result.size == @flick_count()

  if not @sleepers.is_empty() { return @solution }
  var rng = random.stream(@seed, 1)
  for _ in 0..most_herd_tries {
    if try_herd(room, @zebras, edit rng) is some(flicks) { return flicks }
  }

  spare_flicks[..@zebras]
}

// Furniture keeps this far from the start, and from other furniture.
const elbow_room = 290.0

fn has_space_at(room: Room, point: Vector) -> Bool {
  point.distance_to(starting_spot.position) > elbow_room
    and room.planters.all(planter => point.distance_to(planter.center) > elbow_room)
    and room.benches.all(bench => point.distance_to(bench.center()) > elbow_room)
}

fn try_planter(edit room: Room, edit rng: Rng) {
  center = point_in(edit rng, bounds.grown_by(-220.0))
  if has_space_at(room, center) { room.planters.push(Disc { center, radius: 42.0 }) }
}

fn try_bench(edit room: Room, edit rng: Rng) {
  center = point_in(edit rng, bounds.grown_by(-160.0))
  (across, down) = if rng.chance(0.6) { (125.0, 32.0) } else { (32.0, 125.0) }
  if not has_space_at(room, center) { return }
  room.benches.push(Area {
    left: center.x - across,
    top: center.y - down,
    right: center.x + across,
    bottom: center.y + down,
  })
}

// Returns a fair flick for each zebra, or none if the earlier zebras leave no way through.
fn try_herd(room: Room, size: HerdSize, edit rng: Rng) -> List<Flick>? {
  claim if result is some(flicks) { flicks.size == size }

  var flicks = List<Flick>(), homes = List<Pose>()
  for _ in 0..600 {
    // The far spots are filled first, so that they aren't walled off.
    lowest = 300.0 + 400.0 * F64(flicks.size) / F64(size - 1)
    target = point_in(edit rng, Area { ..bounds.grown_by(-tile.reach), bottom: lowest })
    flick = Flick { spin: rng.between(-179, 180) }.with_travel(target - starting_spot.position)
    if not has_upright_stripes(room, flick.target(starting_spot)) { continue }
    if not is_fair(room, homes, flick) { continue }

    flicks.push(flick)
    if flicks.size == size { return flicks }
    homes = simulate_flick(room.planters, homes, starting_spot, flick).rest
  }

  none
}

// A coat looks like a zebra's if its stripes run down the body, and not along it.
fn has_upright_stripes(room: Room, home: Pose) -> Bool {
  along = color_changes(room, home, Vector { x: 1.0 })
  along >= 4 and along >= 2 * color_changes(room, home, Vector { y: 1.0 })
}

fn color_changes(room: Room, home: Pose, direction: Vector) -> Int {
  shades = List.filled_by(29, i => room.coat_at(home, direction * (F64(i) * 5.0 - 70.0)))
  List.filled_by(shades.size - 1, i => shades[i] != shades[i + 1]).count(is_change => is_change)
}

// A fair flick stops well away from the start and the other zebras, and touches nothing on the way,
// even if it's a degree out.
fn is_fair(room: Room, homes: [Pose], flick: Flick) -> Bool {
  target = flick.target(starting_spot).position
  target.distance_to(starting_spot.position) > elbow_room
    and homes.all(home => target.distance_to(home.position) > 2.0 * tile.reach)
    and [0, -10, 10].all(error => {
      simulate_flick(room.planters, homes, starting_spot, flick.adjusted(direction: error)).bumps
        .is_empty()
    })
}

// Everyone gets the same gallery on the same date.
pub fn of_the_day(year: Int, month: Int, day: Int) -> Gallery {
  claim terminates

  seed = year * 10_000 + month * 100 + day
  var rng = random.new(seed)
  Gallery {
    id: "day-{seed}",
    title: "Today's Exhibition",
    motto: "A new floor is laid every day, and it's the same for everyone.",
    seed,
    style: Style {
      band_width: F64(rng.between(21, 25)),
      has_rings: rng.chance(0.4),
      waves: rng.between(2, 3),
      whirls: rng.between(1, 3),
    },
    zebras: rng.between(4, 5),
    needed: 78,
    benches: rng.between(0, 2),
    planters: rng.between(0, 1),
  }
}

// A score and a kept round go by the id, and the floor is laid from the seed.
pub proof fn each_date_has_its_own_gallery(one: Date, other: Date) {
  spec first = of_the_day(one.year, one.month, one.day)
  spec second = of_the_day(other.year, other.month, other.day)
  claim (first.id == second.id) == (one == other)
  claim (first.seed == second.seed) == (one == other)
  claim every stop in tour { stop.id != first.id }
}
