// What the player is told about a nudge, before making it.
import ./flick { Flick }
import ./lion { Percent }
import ./round { Round }
import ./slide { Slide }

// How well a zebra is hidden before and after it's moved, and whether that's then well enough.
pub data Nudge { key zebra: Int, before: Percent, after: Percent, ends_hidden: Bool }

// Returns what the round's next slide would do to each zebra on the floor that it would move.
pub fn all_in(slide: Slide, round: Round) -> List<Nudge> {
  require slide.rest.size == round.poses.size + 1

  var nudges = List<Nudge>()
  for zebra, pose in round.poses {
    if slide.rest[zebra] == pose { continue }
    home = round.puzzle.herd[zebra].home
    before = round.sighting(zebra).percent_hidden()
    after = lion.look(round.puzzle.room, home, slide.rest[zebra]).percent_hidden()
    nudges.push(Nudge { zebra, before, after, ends_hidden: after >= round.puzzle.needed })
  }

  nudges
}

// Returns the next zebra's perfect flick, if that's a nudge and it still works.
pub fn to_mark(round: Round) -> Flick? {
  zebra = try round.next_zebra()
  sleeper = try round.puzzle.sleepers.find_where(it => it.nudger == zebra)
  flick = round.puzzle.perfect_flicks[zebra - round.puzzle.sleepers.size]
  var after = copy round
  _ = after.flick(flick)
  if after.is_hidden(sleeper) and after.is_hidden(zebra) { flick } else { none }
}
