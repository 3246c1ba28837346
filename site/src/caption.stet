// The line under the board, which says what has just happened or what to do next.
import ./aim
import ./hints
import ./play
import ./wording

pub view Caption() {
  <p class="caption" role="status">{words()}</p>
}

fn words() -> Text {
  match play.stage {
    :aiming if aim.pull is not none =>
      "Let go to flick, or bring the zebra back to the middle to call it off."
    :aiming => play.news else first_advice()
    :sliding => ""
    :inspecting if play.round.inspected.last() is some(zebra) => wording.verdict(play.round, zebra)
    :inspecting => "{play.news else ""} Hush! Here comes the lion."
    :over if hints.shows_spots => "This is where each coat was copied from."
    :over => wording.summary(play.round)
  }
}

fn first_advice() -> Text {
  if hints.marked is not none {
    "{wording.sleepers(play.puzzle)} Put the ring and its knob on their blue mark, and press Flick."
  } else if not play.puzzle.sleepers.is_empty() {
    wording.sleepers(play.puzzle)
  } else if hints.is_chalked {
    "Drag the gold ghost onto the blue chalk, turn its ring until the stripes join up, and press Flick."
  } else {
    "Drag the gold ghost and turn its ring until the zebra's stripes would carry on the floor's. Then Flick."
  }
}
