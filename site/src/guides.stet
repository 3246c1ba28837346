// What's drawn on the floor to help with the aim.
import ./aim
import ./geometry { Pose, Vector }
import ./gesture { ring_radius }
import ./hints
import ./play
import ./svg
import ./tile
import ./zebra_art { Coat, Edge, Eye }

// A zebra that's pulled back moves by this share of the pull.
const give = 0.3

pub view Waiting(zebra: Int) {
  <g class="waiting" transform={svg.placed_at(aim.start)}>
    <circle class="mat" r={tile.reach + 4.0}/>
    if aim.pull is some(pull) {
      <path class="elastic" d={elastic(pull)}/>
    }
    <g transform={svg.moved_to((aim.pull else Vector {}) * give)}>
      <Coat zebra={zebra}/>
      <Edge ink={:dark}/>
      <Eye/>
    </g>
  </g>
}

// Returns a sling that's stretched from the sides of the mat to behind the zebra.
fn elastic(pull: Vector) -> Text {
  side = pull.quarter_turned() * (tile.reach / pull.length())
  svg.line_through([side, pull, side * -1.0])
}

// The ring marks the target. Its knob turns with the zebra, and its arc shows the spin.
pub view Ring() {
  live turn = F64(aim.flick.spin)

  <g class="ring" transform={svg.moved_to(aim.target.position)}>
    <circle class="inside" r={ring_radius}/>
    <circle class="grip" r={ring_radius}/>
    <circle class="casing" r={ring_radius}/>
    <circle class="track" r={ring_radius}/>
    <circle
      class="arc"
      r={ring_radius}
      pathLength="360"
      stroke-dasharray="{@turn.abs()} 360"
      transform="rotate({min(@turn, 0.0)})"
    />
    <g class="knob" transform="rotate({@turn}) translate({ring_radius} 0)">
      <circle r="21"/>
      <path d="M-2-12Q3 0-2 12M-6-6-2-12 4-8M-6 6-2 12 4 8"/>
    </g>
  </g>
}

pub view Chalk() {
  for zebra in hints.chalked_zebras {
    <g
      class="chalk-mark"
      class.for-sleeper={play.puzzle.is_sleeper(zebra)}
      transform={svg.placed_at(play.puzzle.herd[zebra].home)}
    >
      <Edge ink={:chalk}/>
      <circle class="chalk-eye" cx="70" cy="-50" r="5"/>
    </g>
  }
}

// A name keeps off the middle of its chalk, where a zebra on the spot has its own, and goes on the
// side that's away from the mark for the knob.
fn is_named_above(spot: Pose) -> Bool {
  flick = hints.marked else return false
  flick.target(aim.start).place(Vector { x: ring_radius }).y > spot.position.y
}

// Without sleepers, the chalk can only be the waiting zebra's.
pub view ChalkNames() {
  if play.puzzle.sleepers.is_empty() { return }
  for zebra in hints.chalked_zebras {
    <text
      class="chalk-name"
      class.for-sleeper={play.puzzle.is_sleeper(zebra)}
      transform={svg.moved_to(play.puzzle.herd[zebra].home.position)}
      y={if is_named_above(play.puzzle.herd[zebra].home) { "-1.1em" } else { "1.1em" }}
    >
      "{play.puzzle.herd[zebra].name}'s"
    </text>
  }
}

// This is a little wider than the ring's line and its knob, so it shows evenly when they're on it.
pub view RingMark() {
  if hints.marked is some(flick) {
    <g class="ring-mark" transform={svg.placed_at(flick.target(aim.start))}>
      <circle class="groove" r={ring_radius}/>
      <circle class="socket" cx={ring_radius} r="26"/>
      <circle class="middle" r="7"/>
    </g>
  }
}

// Shows where the flick would leave its zebra, and any others that it would move.
pub view Forecast(zebra: Int) {
  live trail = svg.line_through(aim.forecast.frames.map(poses => poses[zebra].position))

  <path class="trail casing" d={@trail}/>
  <path class="trail" d={@trail}/>
  for other, pose in aim.forecast.rest key other {
    if play.round.poses.get(other) != pose { <Ghost zebra={other} pose={pose}/> }
  }
  for i, bump in aim.forecast.bumps key i {
    <path
      class="bump"
      transform={svg.moved_to(bump.point)}
      d="M0-17 4-6 15-9 8 0 15 9 4 6 0 17-4 6-15 9-8 0-15-9-4-6Z"
    />
  }
}

view Ghost(zebra: Int, pose: Pose) {
  <g class="ghost-tile" class.movable={play.waiting == zebra} transform={svg.placed_at(pose)}>
    if play.gallery.guide.has_previews { <Coat zebra={zebra}/> }
    <Edge ink={:aim}/>
  </g>
}
