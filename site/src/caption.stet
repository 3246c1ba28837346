// The line under the board, which says what has just happened or what to do next.
import ./aim
import ./hints
import ./play
import ./wording

const pull_advice = "Let go to flick, or bring the zebra back to the middle to call it off."

live saying = words()

pub view Caption() {
  <div class="caption-box">
    <p class="caption" role="status">{@saying}</p>
    <span data-room-for={pull_advice}></span>
    <span class="longest" data-room-for={with_hush(wording.longest_news(play.puzzle))}></span>
    <RoomForAllSaid key={play.rounds_begun}/>
  </div>
}

// The caption keeps room for all that it has said in this round. If it got shorter, so would the
// page, and one that's scrolled to its end would move under the player's hand.
view RoomForAllSaid() {
  var said: List<Text> = []

  // More room can move the board too, so it waits for a drag to end.
  task remember {
    run while aim.hold is none and not @said.has(@saying)

    @said.push(@saying)
  }

  for text in @said { <span data-room-for={text}></span> }
}

fn words() -> Text {
  match play.stage {
    :aiming if aim.pull is not none => pull_advice
    :aiming => play.news else first_advice()
    :sliding => ""
    :inspecting if play.round.inspected.last() is some(zebra) => wording.verdict(play.round, zebra)
    :inspecting => with_hush(play.news else "")
    :over if hints.shows_spots => "This is where each coat was copied from."
    :over => wording.summary(play.round)
  }
}

fn with_hush(news: Str) -> Text { "{news} Hush! Here comes the lion." }

fn first_advice() -> Text {
  if hints.marked is not none {
    "{wording.sleepers(play.puzzle)} Put the ring and its knob on their blue mark, and press Flick."
  } else if not play.puzzle.sleepers.is_empty() {
    wording.sleepers(play.puzzle)
  } else if hints.is_chalked {
    "Drag the gold ghost onto the blue chalk, turn its ring until the stripes join up, and press Flick."
  } else {
    "Drag the gold ghost and turn its ring until the zebra's stripes would carry on the floor's. Then Flick."
  }
}
