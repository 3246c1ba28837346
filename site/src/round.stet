// A round: the zebras that are awake are flicked in turn, and then the lion makes its inspections.
//
// A zebra goes by its place in the herd, which begins with the sleepers.
import ./contact
import ./flick { Flick }
import ./floor { bounds }
import ./geometry { Disc, Pose, Vector }
import ./lion { Percent, Sighting, inspections_per_round }
import ./room { Room }
import ./slide { Slide, simulate_flick }
import ./tile

pub const starting_spot = Pose { position: Vector { x: 600.0, y: 780.0 } }

// `home` is where the coat was copied from.
pub data Zebra { name: Text, home: Pose }

// A sleeper lies on its bed when the round begins. `nudger` is the zebra that's meant to knock it
// home.
pub data Sleeper { bed: Pose, nudger: Int }

fn beds_of(sleepers: [Sleeper]) -> List<Pose> { sleepers.map(sleeper => sleeper.bed) }

// There's a different zebra for each inspection.
pub type Herd = List<Zebra> where it.size >= inspections_per_round

// A turn is one flick, counted from 0. A sleeper has none, so a turn isn't a place in the herd.
pub type Turn = distinct Int

pub type StarCount = Int where 0 <= it <= inspections_per_round

// A zebra fools the lion if at least `needed` percent of its outline is hidden. There's a perfect
// flick for each turn.
pub data Puzzle {
  room: Room,
  herd: Herd,
  needed: Percent,
  sleepers: List<Sleeper> = [],
  perfect_flicks: List<Flick>,
} where sleepers.size + perfect_flicks.size == herd.size

pub fn Puzzle.is_sleeper(self, zebra: Int) -> Bool { zebra < @sleepers.size }

pub fn Puzzle.turn_of(self, zebra: Int) -> Turn {
  require not @is_sleeper(zebra)

  Turn(zebra - @sleepers.size)
}

pub fn Puzzle.perfect_flick(self, turn: Turn) -> Flick { @perfect_flicks[Int(turn)] }

// `poses` has the zebras that are on the floor: the sleepers, and those that have been flicked.
pub type Round {
  pub readonly puzzle: Puzzle,
  pub readonly poses: List<Pose>,
  pub readonly inspected: List<Int>,
}
  // The sleepers are on the floor from the start, so none is ever the next to be flicked.
  claim @puzzle.sleepers.size <= @poses.size <= @puzzle.herd.size
  // The lion waits for the whole herd, and never makes a fourth inspection.
  claim @inspected.is_empty() or @poses.size == @puzzle.herd.size
  claim @inspected.size <= 3
  // Each inspection is of a new zebra, and none that's still unchecked has a worse mismatch.
  claim every i, suspect in @inspected {
    0 <= suspect < @poses.size and not @inspected[..i].has(suspect)
  }
  claim every i, suspect in @inspected {
    every other in 0..@poses.size {
      @inspected[..i].has(other)
        or mismatch(@puzzle, @poses, other) <= mismatch(@puzzle, @poses, suspect)
    }
  }
  // A tie goes to the zebra that was flicked first, and sleepers count as that.
  claim every i, suspect in @inspected {
    every earlier in 0..suspect {
      @inspected[..i].has(earlier)
        or mismatch(@puzzle, @poses, earlier) < mismatch(@puzzle, @poses, suspect)
    }
  }

fn mismatch(puzzle: Puzzle, poses: [Pose], zebra: Int) -> Int {
  // The order of the inspections is stated by this function, so it has to count what the rule does.
  claim result == tile.rim.count(point => {
    lion.is_mismatch(puzzle.room, puzzle.herd[zebra].home, poses[zebra], point)
  })

  lion.look(puzzle.room, puzzle.herd[zebra].home, poses[zebra]).mismatch()
}

pub fn Round.new(take puzzle: Puzzle) -> Round {
  claim result.poses.size == result.puzzle.sleepers.size
  claim every i, sleeper in result.puzzle.sleepers { identical(result.poses[i], sleeper.bed) }

  Round { poses: beds_of(puzzle.sleepers), puzzle, inspected: [] }
}

// Returns the zebra that's up, or none once the whole herd is down.
pub fn Round.next_zebra(self) -> Int? {
  if @poses.size < @puzzle.herd.size { @poses.size } else { none }
}

pub fn Round.last_flicked(self) -> Int {
  require @poses.size > @puzzle.sleepers.size

  @poses.size - 1
}

pub fn Round.start(self) -> Pose {
  claim contact.is_clear(result, @puzzle.room.planters, @poses)

  start_among(@puzzle.room.planters, @poses)
}

// The next zebra starts on the usual spot, or as near as it can if another has stopped there.
pub fn start_among(planters: [Disc], poses: [Pose]) -> Pose {
  claim contact.is_clear(result, planters, poses)

  if contact.is_clear(starting_spot, planters, poses) { return starting_spot }
  spare_spots.first_where(spot => contact.is_clear(spot, planters, poses))
    else panic("no herd is large enough to fill the room")
}

const spare_spots: List<Pose> = spots_by_distance()

fn spots_by_distance() -> List<Pose> {
  var spots = List<Pose>()
  for row in 0..20 {
    for column in -14..=14 {
      position = starting_spot.position + Vector { x: F64(column), y: F64(-row) } * 35.0
      if bounds.grown_by(-tile.reach).has(position) { spots.push(Pose { position }) }
    }
  }

  spots.sorted_by(spot => spot.position.distance_to(starting_spot.position))
}

// Returns what a flick would do, without making it.
pub fn Round.foresee(self, flick: Flick) -> Slide {
  // The slide begins where the zebra is shown waiting.
  claim identical(result, simulate_flick(@puzzle.room.planters, @poses, @start(), flick))

  slide_among(@puzzle.room.planters, @poses, flick)
}

fn slide_among(planters: [Disc], poses: [Pose], flick: Flick) -> Slide {
  simulate_flick(planters, poses, start_among(planters, poses), flick)
}

// Returns where a round of these flicks would leave its zebras.
pub fn rest_after(planters: [Disc], sleepers: [Sleeper], flicks: [Flick]) -> List<Pose> {
  claim result.size == sleepers.size + flicks.size

  var poses = beds_of(sleepers)
  for flick in flicks { poses = slide_among(planters, poses, flick).rest }
  poses
}

// Returns a round in which these flicks have been made.
pub fn Round.after(puzzle: Puzzle, flicks: [Flick]) -> Round {
  require flicks.size <= puzzle.perfect_flicks.size

  claim identical(result.puzzle, puzzle) and result.inspected.is_empty()
  claim result.poses.size == puzzle.sleepers.size + flicks.size
  claim rest_after(puzzle.room.planters, puzzle.sleepers, flicks) returns _
    and identical(result.poses, rest_after(puzzle.room.planters, puzzle.sleepers, flicks))

  var round = Round(puzzle)
  for i, flick in flicks {
    invariant identical(round.puzzle, puzzle)
      and round.poses.size == puzzle.sleepers.size + i
      and round.inspected.is_empty()
    invariant identical(
      round.poses,
      rest_after.given(puzzle.room.planters, puzzle.sleepers, flicks).after(i).poses,
    )

    _ = round.flick(flick)
  }

  round
}

// Making these flicks afresh comes to the same as making the last of them in a round that has the
// others. So a round that's picked up is the one that was left, however often that happens.
pub proof fn a_round_can_be_picked_up(puzzle: Puzzle, flicks: [Flick]) {
  require 1 <= flicks.size <= puzzle.perfect_flicks.size

  spec last = flicks.size - 1
  claim if Round.after(puzzle, flicks) returns whole
      and Round.after(puzzle, flicks[..last]) returns before {
    identical(whole.poses, before.foresee(flicks[last]).rest)
  }
}

// Returns none if there's no zebra left to flick.
pub fn Round.flick(edit self, flick: Flick) -> Slide? {
  claim (result is none) == (old @poses.size == @puzzle.herd.size)
  claim if result is none { identical(self, old self) } else { @poses.size == old @poses.size + 1 }
  claim identical(@puzzle, old @puzzle) and @inspected == old @inspected

  // Every tile stops where its ghost was.
  claim if result is some(slide) {
    identical(slide, (old self).foresee(flick)) and identical(@poses, slide.rest)
  }

  if @next_zebra() is none { return none }
  slide = @foresee(flick)
  @poses = slide.rest
  slide
}

pub fn Round.sighting(self, zebra: Int) -> Sighting {
  require 0 <= zebra < @poses.size

  claim result.mismatch() == mismatches_of(self, zebra)

  lion.look(@puzzle.room, @puzzle.herd[zebra].home, @poses[zebra])
}

pub fn Round.is_hidden(self, zebra: Int) -> Bool {
  @sighting(zebra).percent_hidden() >= @puzzle.needed
}

// This is the average over the herd, in which a zebra that's still waiting counts as in full view.
pub fn Round.percent_hidden(self) -> Percent {
  spec total = range_list(0, @poses.size).sum(zebra => (300 - mismatches_of(self, zebra)) / 3)
  claim result == total / @puzzle.herd.size

  percents = List.filled_by(@poses.size, zebra => @sighting(zebra).percent_hidden())
  prove percents == range_list(0, @poses.size).map(zebra => (300 - mismatches_of(self, zebra)) / 3)
  percents.sum() / @puzzle.herd.size
}

// Returns the zebra that the lion would inspect now.
pub fn Round.suspect(self) -> Int? {
  claim (result is none) == (@poses.size < @puzzle.herd.size or @inspected.size == 3)

  if @next_zebra() is not none or @is_over() { return none }
  mismatches = List.filled_by(@poses.size, zebra => mismatch(@puzzle, @poses, zebra))
  lion.next_suspect(mismatches, @inspected)
}

// Returns the point of the floor where the lion puts its nose, when it inspects a zebra.
pub fn Round.spot_to_sniff(self, zebra: Int) -> Vector {
  require 0 <= zebra < @poses.size

  claim if mismatches_of(self, zebra) > 0 {
    any point in tile.rim {
      identical(result, @poses[zebra].place(point))
        and lion.is_mismatch(@puzzle.room, @puzzle.herd[zebra].home, @poses[zebra], point)
        and @sighting(zebra).is_amid_the_longest_run(point)
    }
  }

  // A zebra with no seam at all is sniffed at the rump.
  @poses[zebra].place(@sighting(zebra).most_obvious_place() else Vector { x: -45.0, y: -30.0 })
}

pub fn Round.inspect(edit self) {
  // Once the herd is down, there's always another inspection until three have been made.
  claim if @poses.size == @puzzle.herd.size { @inspected.size == min(3, old @inspected.size + 1) }

  // It inspects the zebra that it set out for, takes back no inspection, and moves nothing.
  claim match (old self).suspect() {
    some(zebra) => @inspected == old @inspected + [zebra]
    none => @inspected == old @inspected
  }

  claim identical(@poses, old @poses) and identical(@puzzle, old @puzzle)

  if @suspect() is some(zebra) { @inspected.push(zebra) }
}

// Makes the inspections that are left.
pub fn Round.finish(edit self) {
  require @poses.size == @puzzle.herd.size

  claim @is_the_end_of(old self)

  for _ in @inspected.size..inspections_per_round { @inspect() }
}

pub fn Round.is_over(self) -> Bool {
  claim result == (@inspected.size == 3)

  @inspected.size == inspections_per_round
}

// Whether this has the other round's zebras, where they lie, and all three inspections.
pub spec fn Round.is_the_end_of(self, other: Round) -> Bool {
  @inspected.size == 3 and identical(@puzzle, other.puzzle) and identical(@poses, other.poses)
}

pub fn Round.is_caught(self, zebra: Int) -> Bool { @inspected.has(zebra) and not @is_hidden(zebra) }

// Each inspection that finds nothing earns a star.
pub fn Round.stars(self) -> StarCount {
  claim result == @inspected.count(zebra => not @is_caught(zebra))

  @inspected.count(zebra => @is_hidden(zebra))
}

spec fn mismatches_of(round: Round, zebra: Int) -> Int {
  (room, home, pose) = (round.puzzle.room, round.puzzle.herd[zebra].home, round.poses[zebra])
  tile.rim.count(point => lion.is_mismatch(room, home, pose, point))
}

pub proof fn the_verdict_follows_the_outline(round: Round, zebra: Int) {
  require 0 <= zebra < round.poses.size

  spec hidden_places = 300 - mismatches_of(round, zebra)
  claim tile.rim.size == 300

  // Each three places that are hidden make one percent.
  claim round.sighting(zebra).percent_hidden() == hidden_places / 3

  // A zebra is caught just when it's inspected and its exact share is under the gallery's figure.
  claim round.is_hidden(zebra) == (hidden_places * 100 >= round.puzzle.needed * 300)
  claim round.is_caught(zebra)
    == (round.inspected.has(zebra) and hidden_places * 100 < round.puzzle.needed * 300)
}

// These are the things that would make a player feel cheated.
pub proof fn the_lion_is_fair(round: Round, zebra: Int, other: Int) {
  require 0 <= zebra < round.poses.size and 0 <= other < round.poses.size

  // A zebra that lies where its coat came from is never caught.
  claim if identical(round.poses[zebra], round.puzzle.herd[zebra].home) {
    not round.is_caught(zebra)
  }

  // No zebra is caught while one that's worse hidden goes free.
  claim if round.is_caught(zebra)
      and round.sighting(other).mismatch() > round.sighting(zebra).mismatch() {
    round.is_caught(other)
  }

  // A zebra with any mismatch is never said to have vanished.
  claim if round.sighting(zebra).mismatch() > 0 { round.sighting(zebra).percent_hidden() < 100 }
}

// Three stars go to a herd that's all hidden, and to no other, however many go uninspected.
pub proof fn three_stars_are_earned(round: Round) {
  require round.is_over()

  claim (round.stars() == 3) == every zebra in 0..round.poses.size { round.is_hidden(zebra) }
}

// A sleeper that starts in plain sight costs a star, unless it's moved.
pub proof fn a_sleeper_needs_a_nudge(round: Round, sleeper: Int) {
  require round.is_over() and 0 <= sleeper < round.puzzle.sleepers.size

  spec opening = Round(round.puzzle)
  claim if round.stars() == 3 and not opening.is_hidden(sleeper) {
    not identical(round.poses[sleeper], opening.poses[sleeper])
  }

  three_stars_are_earned(round)
}

// The lion has no choices to make, so where the zebras lie settles the result.
pub proof fn a_round_has_one_ending(one: Round, other: Round) {
  require one.is_over() and other.is_the_end_of(one)

  claim identical(one, other)

  prove one.inspected[0] == other.inspected[0]
}

// The perfect flicks, made in turn, leave each zebra exactly where its coat was copied from.
pub spec fn Puzzle.is_winnable(self) -> Bool {
  rest_after(@room.planters, @sleepers, @perfect_flicks) returns _ and every i, zebra in @herd {
    identical(rest_after(@room.planters, @sleepers, @perfect_flicks)[i], zebra.home)
  }
}

// Plays a puzzle with its perfect flicks. Only tests call this, and it's here for its claim.
pub fn Puzzle.perfect_round(self) -> Round {
  claim if @is_winnable() {
    every zebra in 0..@herd.size { result.sighting(zebra).mismatch() == 0 }
  }

  claim if @is_winnable() { result.stars() == 3 }

  var round = Round.after(self, @perfect_flicks)
  round.finish()
  round
}
