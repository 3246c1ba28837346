// What the player is told about a nudge, before making it.
import ./flick { Flick }
import ./lion { Percent }
import ./round { Round }
import ./slide { Slide }

// How well a zebra is hidden before and after it's moved, and whether that's then well enough.
pub data Nudge { key zebra: Int, before: Percent, after: Percent, ends_hidden: Bool }

// Returns what the round's next slide would do to each zebra on the floor that it would move.
pub fn all_in(slide: Slide, round: Round) -> List<Nudge> {
  require slide.rest.size == round.poses.size + 1

  // Just the zebras that move are listed, once each, and never the one that's flicked.
  claim every zebra, pose in round.poses {
    (slide.rest[zebra] != pose) == any it in result { it.zebra == zebra }
  }

  claim every i, it in result {
    0 <= it.zebra < round.poses.size and (i == 0 or result[i - 1].zebra < it.zebra)
  }

  claim every it in result {
    home = round.puzzle.herd[it.zebra].home
    it.before == round.sighting(it.zebra).percent_hidden()
      and it.after == lion.look(round.puzzle.room, home, slide.rest[it.zebra]).percent_hidden()
      and it.ends_hidden == (it.after >= round.puzzle.needed)
  }

  var nudges = List<Nudge>()
  for zebra, pose in round.poses {
    if slide.rest[zebra] == pose { continue }
    home = round.puzzle.herd[zebra].home
    before = round.sighting(zebra).percent_hidden()
    after = lion.look(round.puzzle.room, home, slide.rest[zebra]).percent_hidden()
    nudges.push(Nudge { zebra, before, after, ends_hidden: after >= round.puzzle.needed })
  }

  nudges
}

fn once_made(flick: Flick, take round: Round) -> Round {
  _ = round.flick(flick)
  round
}

pub proof fn a_label_comes_true(round: Round, flick: Flick) {
  require round.next_zebra() is not none

  claim if once_made(flick, round) returns made {
    every it in all_in(round.foresee(flick), round) {
      it.after == made.sighting(it.zebra).percent_hidden()
        and it.ends_hidden == made.is_hidden(it.zebra)
    }
  }
}

// Returns the next zebra's perfect flick, if that's a nudge and it still works.
pub fn to_mark(round: Round) -> Flick? {
  // A player who follows the mark is never let down.
  claim if result is some(marked) {
    made = once_made(marked, round)
    any i, it in round.puzzle.sleepers {
      it.nudger == round.poses.size and made.is_hidden(i) and made.is_hidden(it.nudger)
    }
  }

  zebra = try round.next_zebra()
  sleeper = try round.puzzle.sleepers.find_where(it => it.nudger == zebra)
  flick = round.puzzle.perfect_flick(round.puzzle.turn_of(zebra))
  after = once_made(flick, round)
  if after.is_hidden(sleeper) and after.is_hidden(zebra) { flick } else { none }
}
