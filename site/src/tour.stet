// The galleries that are always open.
import ./flick { Flick }
import ./gallery { Gallery }
import ./geometry { Pose, Vector }
import ./marbling { Style }
import ./round { Sleeper }

pub const tour: List<Gallery> = [
  foyer,
  river_room,
  rotunda,
  long_benches,
  palm_court,
  whirlpools,
  thumbprint,
  closing_time,
  dormitory,
  night_nursery,
  midnight,
]

pub fn next_in_tour(after: Gallery) -> Gallery? {
  tour.get((try tour.find_where(gallery => gallery.id == after.id)) + 1)
}

pub const foyer = Gallery {
  id: "foyer",
  title: "The Foyer",
  motto: "A lion is on its way! Luckily, a kind curator has chalked each hiding spot on the floor.",
  seed: 40,
  style: Style { band_width: 26.0 },
  zebras: 3,
  needed: 70,
  guide: :chalk,
  peeks: 0,
}

pub const river_room = Gallery {
  id: "river",
  title: "The River Room",
  motto: "No more chalk. Anywhere that the stripes carry on will do.",
  seed: 2,
  style: Style { band_width: 25.0 },
  zebras: 3,
  needed: 72,
}

pub const rotunda = Gallery {
  id: "rotunda",
  title: "The Rotunda",
  motto: "Four zebras, and still three inspections. The best hidden one is never checked.",
  seed: 3,
  style: Style { band_width: 24.0, has_rings: true },
  zebras: 4,
  needed: 74,
}

pub const long_benches = Gallery {
  id: "benches",
  title: "The Long Benches",
  motto: "The lion can't see under a bench. Tuck your worst side beneath one.",
  seed: 4,
  style: Style { band_width: 23.0, whirls: 1 },
  zebras: 4,
  needed: 80,
  benches: 3,
}

pub const palm_court = Gallery {
  id: "palms",
  title: "The Palm Court",
  motto: "Tiles bounce off the planters, and off each other.",
  seed: 5,
  style: Style { band_width: 23.0, waves: 3 },
  zebras: 4,
  needed: 80,
  planters: 2,
}

pub const whirlpools = Gallery {
  id: "whirlpools",
  title: "The Whirlpools",
  motto: "A curl in a coat tells you where to look.",
  seed: 6,
  style: Style { band_width: 23.0, whirls: 3 },
  zebras: 5,
  needed: 78,
  peeks: 3,
  benches: 1,
}

pub const thumbprint = Gallery {
  id: "thumbprint",
  title: "The Thumbprint",
  motto: "Fine lines, a crowded floor and a wide-awake lion.",
  seed: 7,
  style: Style { band_width: 19.0, has_rings: true, waves: 3, whirls: 2 },
  zebras: 5,
  needed: 80,
  peeks: 3,
  benches: 1,
  planters: 1,
}

pub const closing_time = Gallery {
  id: "closing",
  title: "Closing Time",
  motto: "The ghost has lost its stripes. Match the floor to the close-up by eye.",
  seed: 8,
  style: Style { band_width: 25.0, waves: 3, whirls: 2 },
  zebras: 4,
  needed: 78,
  guide: :outline,
  benches: 2,
  planters: 1,
}

// A nudge that forgives a shaky hand takes seconds to find, so a gallery with sleepers has its
// perfect flicks written out. They suit only its own floor, and tour.tests checks them.
pub const dormitory = Gallery {
  id: "dormitory",
  title: "The Dormitory",
  motto: "Zuri has dozed off in plain sight, and only a nudge will do.",
  seed: 11_675,
  style: Style { band_width: 27.0, waves: 3 },
  zebras: 3,
  needed: 70,
  guide: :chalk,
  peeks: 0,
  sleepers: [Sleeper { bed: lying_at(255.0, 439.0, -38.0), nudger: 1 }],
  perfect_flicks: [
    Flick { direction: -424, strength: 635, spin: 103 },
    Flick { direction: 596, strength: 549, spin: -112 },
  ],
}

pub const night_nursery = Gallery {
  id: "nursery",
  title: "The Night Nursery",
  motto: "One flick has to tuck in two: the sleeper, and the zebra that nudges it.",
  seed: 158,
  style: Style { band_width: 26.0, has_rings: true, whirls: 1 },
  zebras: 4,
  needed: 72,
  benches: 1,
  sleepers: [Sleeper { bed: lying_at(900.0, 491.0, -59.0), nudger: 1 }],
  perfect_flicks: [
    Flick { direction: 562, strength: 550, spin: 117 },
    Flick { direction: -198, strength: 612, spin: 49 },
    Flick { direction: -428, strength: 296, spin: -17 },
  ],
}

pub const midnight = Gallery {
  id: "midnight",
  title: "Midnight",
  motto: "Two are fast asleep, and the lion isn't one of them.",
  seed: 256,
  style: Style { band_width: 25.0, whirls: 2 },
  zebras: 5,
  needed: 74,
  peeks: 3,
  planters: 1,
  sleepers: [
    Sleeper { bed: lying_at(919.0, 407.0, -62.0), nudger: 3 },
    Sleeper { bed: lying_at(292.0, 533.0, -176.0), nudger: 4 },
  ],
  perfect_flicks: [
    Flick { direction: -220, strength: 512, spin: -78 },
    Flick { direction: 497, strength: 566, spin: 129 },
    Flick { direction: -423, strength: 618, spin: 119 },
  ],
}

fn lying_at(x: F64, y: F64, degrees: F64) -> Pose {
  Pose { position: Vector { x, y }, angle: degrees.to_radians() }
}
