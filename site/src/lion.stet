// What the lion sees, and whom it inspects.
import ./geometry { Pose, Vector }
import ./room { Room }
import ./tile { rim, rim_size }

pub const inspections_per_round = 3

pub type Percent = Int where 0 <= it <= 100

// Says for each place on a zebra's rim whether the lion sees the stripes break there.
pub data Sighting { breaks: List<Bool> } where breaks.size == rim_size

// This is README.md's rule: a place on the outline that's in view, where the coat isn't the floor's
// color. It goes by the floor and the benches, and by none of the code below.
pub spec fn is_mismatch(room: Room, home: Pose, pose: Pose, point: Vector) -> Bool {
  place = pose.place(point)
  is_under_a_bench = any bench in room.benches {
    bench.left <= place.x <= bench.right and bench.top <= place.y <= bench.bottom
  }

  not is_under_a_bench and room.floor.shade_at(home.place(point)) != room.floor.shade_at(place)
}

pub fn look(room: Room, home: Pose, pose: Pose) -> Sighting {
  claim every i, point in rim { result.breaks[i] == is_mismatch(room, home, pose, point) }
  claim result.mismatch() == rim.count(point => is_mismatch(room, home, pose, point))

  // The place that the coat was copied from is a perfect hiding spot.
  claim if identical(pose, home) { result.mismatch() == 0 }

  Sighting { breaks: rim.map(point => is_break(room, home, pose, point)) }
}

fn is_break(room: Room, home: Pose, pose: Pose, point: Vector) -> Bool {
  on_floor = pose.place(point)
  room.is_in_view(on_floor) and room.coat_at(home, point) != room.floor.shade_at(on_floor)
}

pub fn Sighting.mismatch(self) -> Int { @breaks.count(is_broken => is_broken) }

// This rounds down, so that a zebra that gets caught is never said to be hidden well enough.
pub fn Sighting.percent_hidden(self) -> Percent { (rim_size - @mismatch()) * 100 / rim_size }

// Returns each unbroken run of breaks, as points of the rim.
pub fn Sighting.seams(self) -> List<List<Vector>> {
  // Starting at a match keeps a seam that crosses the rim's first place in one piece.
  first = @breaks.find(false) else return [rim]
  var seams = List<List<Vector>>(), seam = List<Vector>()
  for step in 1..=@breaks.size {
    i = (first + step) % @breaks.size
    if @breaks[i] {
      seam.push(rim[i])
    } else if not seam.is_empty() {
      seams.push(replace(edit seam, []))
    }
  }

  seams
}

// Returns the middle of the longest seam, which is where the lion puts its nose.
pub fn Sighting.most_obvious_place(self) -> Vector? {
  longest = try @seams().max_by(seam => seam.size)
  longest[longest.size / 2]
}

// Returns the zebra with the worst mismatch, of those that haven't been inspected. In a tie, that's
// the one that was flicked first.
pub fn next_suspect(mismatches: [Int], inspected: [Int]) -> Int? {
  claim match result {
    some(suspect) => 0 <= suspect < mismatches.size and not inspected.has(suspect)
    none => every zebra in 0..mismatches.size { inspected.has(zebra) }
  }

  claim if result is some(suspect) {
    every zebra, mismatch in mismatches { inspected.has(zebra) or mismatch <= mismatches[suspect] }
  }

  claim if result is some(suspect) {
    every zebra in 0..suspect {
      inspected.has(zebra) or mismatches[zebra] < mismatches[suspect]
    }
  }

  var worst: Int? = none
  for zebra, mismatch in mismatches {
    if inspected.has(zebra) { continue }
    if worst is some(other) and mismatches[other] >= mismatch { continue }
    worst = zebra
  }

  worst
}
