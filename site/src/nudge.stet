// What the player is told about a nudge, before making it.
import ./flick { Flick }
import ./round { Round }

// Returns the next zebra's perfect flick, if that's a nudge and it still works.
pub fn to_mark(round: Round) -> Flick? {
  zebra = try round.next_zebra()
  sleeper = try round.puzzle.sleepers.find_where(it => it.nudger == zebra)
  flick = round.puzzle.perfect_flicks[zebra - round.puzzle.sleepers.size]
  var after = copy round
  _ = after.flick(flick)
  if after.is_hidden(sleeper) and after.is_hidden(zebra) { flick } else { none }
}
