// The room, with everything that's in it.
import ./floor { bounds }
import ./geometry { Pose }
import ./play
import ./scenery
import ./svg
import ./tile
import ./zebra_art { Coat, Edge, Eye }

const wall_thickness = 24.0
const picture = bounds.grown_by(wall_thickness)

pub view Board() {
  <div class="board">
    // The floor has a layer to itself, so that it isn't painted again whenever something moves.
    <svg viewBox={svg.view_box(picture)} aria-hidden="true">
      <defs><zebra_art.Definitions herd={play.puzzle.herd} bands={play.bands}/></defs>
      <g id="floor"><scenery.Floor bands={play.bands}/></g>
      <scenery.Walls thickness={wall_thickness}/>
    </svg>
    <svg id="room" viewBox={svg.view_box(picture)} role="img" aria-label="The gallery floor">
      if play.round.next_zebra() is some(zebra) {
        <Waiting zebra={zebra} start={play.round.start()}/>
      }
      <scenery.Furniture room={play.puzzle.room}/>
    </svg>
  </div>
}

view Waiting(zebra: Int, start: Pose) {
  <g class="waiting" transform={svg.placed_at(start)}>
    <circle class="mat" r={tile.reach}/>
    <Coat zebra={zebra}/>
    <Edge ink={:dark}/>
    <Eye/>
  </g>
}
