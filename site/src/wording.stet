// How the game's numbers and events are put into words.
import ./flick { Flick }
import ./round { Puzzle, Round }

fn tenths(count: Int) -> Text { "{count / 10}.{count % 10}" }

pub fn direction(flick: Flick) -> Text {
  if flick.direction == 0 { return "straight ahead" }
  side = if flick.direction < 0 { "left" } else { "right" }
  "{tenths(flick.direction.abs())}° {side}"
}

pub fn strength(flick: Flick) -> Text { "{tenths(flick.strength)}%" }

pub fn spin(flick: Flick) -> Text {
  if flick.spin == 0 { return "none" }
  way = if flick.spin < 0 { "counterclockwise" } else { "clockwise" }
  "{flick.spin.abs()}° {way}"
}

pub table headline(stars: Int) -> Str {
  0    => "A feast for the lion"
  1    => "Fooled once"
  2    => "Fooled twice"
  else => "Not a zebra in sight"
}

pub fn sleepers(puzzle: Puzzle) -> Text {
  names = puzzle.herd[..puzzle.sleepers.size].map(zebra => zebra.name)
  (are, them) = if names.size == 1 { ("is", "it") } else { ("are", "each") }
  "{names.join(" and ")} {are} asleep, and can't be flicked. Nudge {them} onto its violet chalk."
}

// Says where a flick left its own zebra, and what it did to each of the others that it moved.
pub fn news(before: Round, after: Round) -> Text {
  flicked = after.last_flicked()
  var sentences: List<Text> = ["{after.puzzle.herd[flicked].name} {landing(after, flicked)}"]
  for zebra, pose in before.poses {
    if after.poses[zebra] == pose { continue }
    nudge = nudge_words(before.is_hidden(zebra), after.is_hidden(zebra))
    sentences.push("{after.puzzle.herd[zebra].name} {nudge}")
  }

  sentences.join(" ")
}

// A zebra that sticks out is under 100% hidden, and no digit takes more room than an 8.
const widest_percent = 88

// No news is longer than that of a last zebra that sticks out, and has nudged all the others.
pub fn longest_news(puzzle: Puzzle) -> Text {
  names = puzzle.herd.map(zebra => zebra.name)
  nudges = names[..names.size - 1].map(name => "{name} {nudge_words(true, true)}")
  "{names[names.size - 1]} {sticks_out(widest_percent)} {nudges.join(" ")}"
}

// The zebra whose flick it was is the one that's up again.
pub fn taken_back(round: Round) -> Text {
  zebra = round.next_zebra() else panic("no flick has been taken back")
  "{round.puzzle.herd[zebra].name}'s flick was taken back."
}

fn landing(round: Round, zebra: Int) -> Text {
  percent = round.sighting(zebra).percent_hidden()
  if percent == 100 { return "has vanished completely!" }
  if round.is_hidden(zebra) { "blends in, at {percent}% hidden." } else { sticks_out(percent) }
}

fn sticks_out(percent: Int) -> Text { "sticks out, at only {percent}% hidden." }

table nudge_words(was_hidden: Bool, is_hidden: Bool) -> Str {
  false | true  => "was nudged into hiding!"
  true  | false => "was knocked out of hiding!"
  true  | true  => "was nudged, but is still hidden."
  false | false => "was nudged, and still shows."
}

pub fn verdict(round: Round, zebra: Int) -> Text {
  (name, percent) = (round.puzzle.herd[zebra].name, round.sighting(zebra).percent_hidden())
  outcome = if round.is_caught(zebra) { "wasn't enough" } else { "fooled the lion" }
  "{name} was {percent}% hidden, which {outcome}."
}

pub fn summary(round: Round) -> Text {
  herd = round.puzzle.herd.size
  free = herd - round.inspected.count(zebra => round.is_caught(zebra))
  "{free} of {herd} zebras got away. On average, the herd was {round.percent_hidden()}% hidden."
}
