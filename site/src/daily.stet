// Today's Exhibition, the gallery that's new each day.
import random
import time { Date }
import ./gallery { Gallery }
import ./marbling { Style }
import ./tour { tour }

// Everyone gets the same gallery on the same date.
pub fn of_the_day(year: Int, month: Int, day: Int) -> Gallery {
  claim terminates

  seed = year * 10_000 + month * 100 + day
  var rng = random.new(seed)
  Gallery {
    id: "day-{seed}",
    title: "Today's Exhibition",
    motto: "A new floor is laid every day, and it's the same for everyone.",
    seed,
    style: Style {
      band_width: F64(rng.between(21, 25)),
      has_rings: rng.chance(0.4),
      waves: rng.between(2, 3),
      whirls: rng.between(1, 3),
    },
    zebras: rng.between(4, 5),
    needed: 78,
    benches: rng.between(0, 2),
    planters: rng.between(0, 1),
  }
}

// A score and a kept round go by the id, and the floor is laid from the seed.
pub proof fn each_date_has_its_own_gallery(one: Date, other: Date) {
  spec first = of_the_day(one.year, one.month, one.day)
  spec second = of_the_day(other.year, other.month, other.day)
  claim (first.id == second.id) == (one == other)
  claim (first.seed == second.seed) == (one == other)
  claim every stop in tour { stop.id != first.id }
}
