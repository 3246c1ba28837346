// The flick that the player is lining up.
import ./flick { Flick }
import ./play

pub var flick = Flick {}

pub live start = play.round.start()
pub live target = @flick.target(@start)
pub live forecast = play.round.foresee(@flick)

// Where the waiting zebra would stop, after any bumps.
pub live ghost = @forecast.rest[play.round.poses.size]

pub fn set(chosen: Flick) {
  if play.waiting is not none { @flick = chosen }
}

pub fn release() {
  if play.waiting is none { return }
  play.launch(@flick)
  @flick = Flick {}
}
