// The best that the player has done in each gallery.
import json { Json }
import ./gallery { Gallery, tour }

pub data Score { stars: Int, percent_hidden: Int }
pub Score is Json

pub data Records { best: Map<Text, Score> = Map() }
pub Records is Json

// Stars come first, and how well the herd was hidden breaks a tie.
fn Score.beats(self, other: Score) -> Bool {
  (@stars, @percent_hidden) > (other.stars, other.percent_hidden)
}

pub fn Records.stars_in(self, id: Str) -> Int { @best.get(id)?.stars else 0 }

pub fn Records.note(edit self, id: Str, score: Score) {
  // Playing again never costs a star, here or in any other gallery.
  claim @best.get(id) is some(kept) and kept.stars >= score.stars
  claim every other, earlier in old @best { @stars_in(other) >= earlier.stars }

  if @best.get(id) is some(earlier) and not score.beats(earlier) { return }
  @best[id] = score
}

// A visit carries on from the first gallery that has no star yet.
pub fn Records.place_in_tour(self) -> Gallery {
  tour.first_where(gallery => @stars_in(gallery.id) == 0) else tour[0]
}
