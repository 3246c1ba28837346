// The lion's visit, which plays the round's inspections out one at a time.
import ./geometry { Pose }
import ./play
import ./prowl
import ./sound
import ./timing { animate, eased }

const walking_speed = 420.0

pub type Mood = walking | sniffing | roaring | puzzled

pub var lion: Pose = prowl.entrance
pub var mood = Mood.walking

// How far it has walked, which sets where its paws are.
pub var walked = 0.0

// The zebra that it's on its way to, or standing over.
pub var suspect: Int? = none

task visit {
  run while play.stage == :inspecting

  @lion = prowl.entrance
  @mood = :walking
  @suspect = none
  await sleep(1400ms)
  while play.round.suspect() is some(zebra) { await inspect(zebra) }
  @suspect = none
  await walk_to(prowl.way_out)
  play.finish()
}

fn inspect(zebra: Int) {
  (spot, middle) = (play.round.spot_to_sniff(zebra), play.round.poses[zebra].position)
  @suspect = zebra
  await walk_to(prowl.stand_at(spot, middle, play.puzzle.room.planters))
  @mood = :sniffing
  await sleep(1100ms)
  play.inspect()
  @mood = if play.round.is_caught(zebra) { :roaring } else { :puzzled }
  if @mood == :roaring { sound.roar() } else { sound.fooled() }
  await sleep(1500ms)
}

fn walk_to(goal: Pose) {
  route = prowl.walk(@lion, goal, play.puzzle.room.planters)
  length = prowl.length_of(route)
  duration = 0.4 + length / walking_speed
  @mood = :walking
  await animate(duration, seconds => {
    @walked = length * eased(seconds / duration)
    @lion = prowl.along(route, @walked)
  })
}
