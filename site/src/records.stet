// The best that the player has done in each gallery.
import json { Json }
import ./gallery { Gallery }
import ./tour { tour }
import ./lion { Percent }
import ./round { Round, StarCount, a_round_has_one_ending }

pub data Score { stars: StarCount, percent_hidden: Percent }

// Where the zebras lie settles what the lion will find. So a round has its score at the last flick,
// whether or not the player stays to watch. Taking that flick back leaves it without one again.
pub fn Score.of_round(round: Round) -> Score? {
  claim (result is none) == (round.poses.size < round.puzzle.herd.size)
  claim if result is some(score) {
    every finished: Round {
      if finished.is_the_end_of(round) {
        score.stars == finished.stars() and score.percent_hidden == finished.percent_hidden()
      }
    }
  }

  if round.next_zebra() is not none { return none }
  var judged = copy round
  judged.finish()
  prove every finished: Round {
    if finished.is_the_end_of(round) { identical(judged, finished) }
  } by {
    if finished.is_the_end_of(round) { a_round_has_one_ending(judged, finished) }
  }

  Score { stars: judged.stars(), percent_hidden: judged.percent_hidden() }
}

// What the browser holds may have been written by hand, so it could be any two numbers.
data Entry { stars: Int, percent_hidden: Int }
pub Entry is Json

pub type Records { best: Map<Text, Entry> = Map() }
pub Records is Json

pub fn Records.new() -> Records { Records {} }

pub fn read_saved(text: Str) -> Records? { json.try_decode<Records>(text) else salvage(text) }

// Reads each entry by itself, so that one that can't be read doesn't lose every gallery's score.
fn salvage(text: Str) -> Records? {
  fields = try json.try_decode<Map<Text, Map<Text, json.RawJson>>>(text)
  var records = Records()
  for id, saved in try fields.get("best") {
    if json.try_decode<Entry>(json.encode(saved)) is some(entry) { records.best[id] = entry }
  }

  records
}

// Stars come first, and how well the herd was hidden breaks a tie.
fn Score.beats(self, other: Score) -> Bool {
  (@stars, @percent_hidden) > (other.stars, other.percent_hidden)
}

// An entry that's out of range counts as no score.
pub fn Records.best_in(self, id: Str) -> Score? {
  claim match @best.get(id) {
    some(saved) if 0 <= saved.stars <= 3 and 0 <= saved.percent_hidden <= 100 => result
      == Score { stars: saved.stars, percent_hidden: saved.percent_hidden }
    else => result is none
  }

  entry = try @best.get(id)
  Score {
    stars: try StarCount.of(entry.stars),
    percent_hidden: try Percent.of(entry.percent_hidden),
  }
}

pub fn Records.stars_in(self, id: Str) -> StarCount {
  claim if @best_in(id) is some(best) { result == best.stars } else { result == 0 }

  @best_in(id)?.stars else 0
}

pub fn Records.note(edit self, id: Str, score: Score) {
  // The better score is kept, and no other gallery's is touched.
  claim match old @best_in(id) {
    some(earlier)
      if earlier.stars > score.stars
        or (earlier.stars == score.stars and earlier.percent_hidden > score.percent_hidden) =>
          @best_in(id) == earlier
    else => @best_in(id) == score
  }

  claim every other: Text { other == id or @best_in(other) == (old self).best_in(other) }

  // Playing again never costs a star, here or in any other gallery.
  claim @stars_in(id) >= score.stars
  claim every other: Text { @stars_in(other) >= (old self).stars_in(other) }

  // Nothing that was saved can keep a perfect round off the record.
  claim if score.stars == 3 and score.percent_hidden == 100 { @best_in(id) == score }

  if @best_in(id) is some(earlier) and not score.beats(earlier) { return }
  @best[id] = Entry { stars: score.stars, percent_hidden: score.percent_hidden }
}

// A visit carries on from the first gallery that has no star yet.
pub fn Records.place_in_tour(self) -> Gallery {
  tour.first_where(gallery => @stars_in(gallery.id) == 0) else tour[0]
}
