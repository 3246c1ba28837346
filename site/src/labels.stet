// The labels that say what the lined-up flick would do to the zebras on the floor. They lie over
// the board's picture, so that they don't shrink with it, and a screen reader finds them.
import icons { Icon }
import ./aim
import ./geometry { Area }
import ./nudge { Nudge }
import ./play
import ./rows { Row }

live nudges: List<Nudge> = if play.waiting is not none and play.gallery.guide.has_previews {
  nudge.all_in(aim.forecast, play.round)
} else {
  []
}

pub view Labels(board: Area) {
  live ghosts = @nudges.map(it => aim.forecast.rest[it.zebra].position)
  live chosen = rows.choose(@ghosts.map(ghost => ghost.y), aim.ghost.position.y, board)

  <ul class="labels" aria-label="What this flick would move" aria-live="polite">
    for i, moved in @nudges {
      <Label moved={moved} row={@chosen[i]} across={(@ghosts[i].x - board.left) / board.width()}/>
    }
  </ul>
}

// The ghost is the same share of the way across the label as across the board. So the label is
// always in line with it, and never sticks out.
view Label(moved: Nudge, row: Row, across: F64) {
  live percent = (100.0 * across).round_to(2)

  <li
    class.hides={moved.ends_hidden}
    aria-atomic="true"
    style.top="{(100 * row + 50) / rows.count}%"
    style.left="{@percent}%"
    style.translate="{-@percent}% -50%"
  >
    <span class="figures">
      "{play.puzzle.herd[moved.zebra].name} {moved.before}% → {moved.after}%"
    </span>
    <span
      class="outcome"
      role="img"
      aria-label={if moved.ends_hidden { "hidden" } else { "not hidden" }}
    >
      <Icon name={if moved.ends_hidden { icons.check } else { icons.x }}/>
    </span>
  </li>
}
