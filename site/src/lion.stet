// What the lion sees, and whom it inspects.
import ./geometry { Pose, Vector }
import ./room { Room }
import ./tile { rim, rim_size }

pub const inspections_per_round = 3

pub type Percent = Int where 0 <= it <= 100

// Says for each place on a zebra's rim whether the lion sees the stripes break there.
pub data Sighting { breaks: List<Bool> } where breaks.size == rim_size

// This is README.md's rule: a place on the outline that's in view, where the coat isn't the floor's
// color. It goes by the floor and the benches, and by none of the code below.
pub spec fn is_mismatch(room: Room, home: Pose, pose: Pose, point: Vector) -> Bool {
  place = pose.place(point)
  is_under_a_bench = any bench in room.benches {
    bench.left <= place.x <= bench.right and bench.top <= place.y <= bench.bottom
  }

  not is_under_a_bench and room.floor.shade_at(home.place(point)) != room.floor.shade_at(place)
}

pub fn look(room: Room, home: Pose, pose: Pose) -> Sighting {
  claim every i, point in rim { result.breaks[i] == is_mismatch(room, home, pose, point) }
  claim result.mismatch() == rim.count(point => is_mismatch(room, home, pose, point))

  // The place that the coat was copied from is a perfect hiding spot.
  claim if identical(pose, home) { result.mismatch() == 0 }

  Sighting { breaks: rim.map(point => is_break(room, home, pose, point)) }
}

fn is_break(room: Room, home: Pose, pose: Pose, point: Vector) -> Bool {
  on_floor = pose.place(point)
  room.is_in_view(on_floor) and room.coat_at(home, point) != room.floor.shade_at(on_floor)
}

pub fn Sighting.mismatch(self) -> Int { @breaks.count(is_broken => is_broken) }

// This rounds down, so that a zebra that gets caught is never said to be hidden well enough.
pub fn Sighting.percent_hidden(self) -> Percent { (rim_size - @mismatch()) * 100 / rim_size }

// A run of places along the rim, which may go on past the last place and round to the first.
pub data Run { first: Int, size: Int } where 0 <= first < rim_size and 0 <= size <= rim_size

pub fn Run.points(self) -> List<Vector> {
  List.filled_by(@size, step => rim[(@first + step) % rim_size])
}

// Returns a line along the run, which reaches halfway to the places on either side of it.
pub fn Run.line(self) -> List<Vector> {
  (before, last) = (@first + rim_size - 1, @first + rim_size + @size - 1)
  [halfway_on_from(before)] + @points() + [halfway_on_from(last)]
}

fn halfway_on_from(place: Int) -> Vector {
  rim[place % rim_size].toward(rim[(place + 1) % rim_size], 0.5)
}

pub spec fn Run.has(self, place: Int) -> Bool {
  @first <= place < @first + @size or place + 300 < @first + @size
}

pub spec fn Sighting.is_broken_along(self, run: Run) -> Bool {
  every place in 0..300 { not run.has(place) or @breaks[place] }
}

// Returns each run of breaks, from one match to the next.
pub fn Sighting.seams(self) -> List<Run> {
  // The seams cover the breaks and nothing else, and no run of breaks is longer than all of them.
  claim every seam in result { seam.size > 0 and @is_broken_along(seam) }
  claim every place in 0..300 {
    @breaks[place] == any seam in result { seam.has(place) }
  }

  claim every run: Run {
    if run.size > 0 and @is_broken_along(run) {
      any seam in result { seam.size >= run.size }
    }
  }

  if not @breaks.has(false) { return [Run { first: 0, size: rim_size }] }
  var seams = List<Run>()
  for first in 0..rim_size {
    invariant every earlier in 0..first {
      not @begins_a_seam(earlier) or seams.has(@run_from(earlier))
    }

    if @begins_a_seam(first) { seams.push(@run_from(first)) }
  }

  // Each run of breaks lies in the seam that's found by going back from its first place.
  spec gap = @breaks.find(false) else 0
  prove every place in 0..300 {
    if @breaks[place] {
      seams.has(@seam_at(place, gap)) and @seam_at(place, gap).has(place)
    }
  }

  prove every run: Run {
    if run.size > 0 and @is_broken_along(run) {
      @breaks[run.first] and @seam_at(run.first, gap).size >= run.size
    }
  }

  seams
}

// Returns the seam that a break is in. `gap` is any place that matches, so going back has an end.
spec fn Sighting.seam_at(self, place: Int, gap: Int) -> Run {
  require 0 <= place < 300 and 0 <= gap < 300 and @breaks[place] and not @breaks[gap]
  decreases (place - gap + 300) % 300

  claim @begins_a_seam(result.first) and result == @run_from(result.first) and result.has(place)

  if @begins_a_seam(place) { @run_from(place) } else { @seam_at((place + 299) % 300, gap) }
}

fn Sighting.begins_a_seam(self, place: Int) -> Bool {
  @breaks[place] and not @breaks[(place + rim_size - 1) % rim_size]
}

fn Sighting.run_from(self, first: Int) -> Run {
  require 0 <= first < rim_size

  claim result.first == first and @is_broken_along(result)
  claim result.size == 300 or not @breaks[(first + result.size) % 300]

  var size = 0
  while size < rim_size and @breaks[(first + size) % rim_size] { size += 1 }
  Run { first, size }
}

pub spec fn Sighting.is_amid_the_longest_run(self, point: Vector) -> Bool {
  any longest: Run {
    @is_broken_along(longest)
      and identical(point, rim[(longest.first + longest.size / 2) % 300])
      and every run: Run { not @is_broken_along(run) or run.size <= longest.size }
  }
}

// Returns the middle of the longest seam, which is where the lion puts its nose.
pub fn Sighting.most_obvious_place(self) -> Vector? {
  claim (result is none) == (@mismatch() == 0)
  claim if result is some(point) { @is_amid_the_longest_run(point) }

  // The lion never points at a place that matches.
  claim if result is some(point) {
    any place in 0..300 { @breaks[place] and identical(point, rim[place]) }
  }

  longest = try @seams().max_by(seam => seam.size)
  rim[(longest.first + longest.size / 2) % rim_size]
}

// Returns the zebra with the worst mismatch, of those that haven't been inspected. In a tie, that's
// the one that was flicked first.
pub fn next_suspect(mismatches: [Int], inspected: [Int]) -> Int? {
  claim match result {
    some(suspect) => 0 <= suspect < mismatches.size and not inspected.has(suspect)
    none => every zebra in 0..mismatches.size { inspected.has(zebra) }
  }

  claim if result is some(suspect) {
    every zebra, mismatch in mismatches { inspected.has(zebra) or mismatch <= mismatches[suspect] }
  }

  claim if result is some(suspect) {
    every zebra in 0..suspect {
      inspected.has(zebra) or mismatches[zebra] < mismatches[suspect]
    }
  }

  var worst: Int? = none
  for zebra, mismatch in mismatches {
    if inspected.has(zebra) { continue }
    if worst is some(other) and mismatches[other] >= mismatch { continue }
    worst = zebra
  }

  worst
}
