// The room, with everything that's in it.
import ./floor { bounds }
import ./guides
import ./herd
import ./play
import ./scenery
import ./svg
import ./zebra_art

const wall_thickness = 24.0
const picture = bounds.grown_by(wall_thickness)

pub view Board() {
  <div class="board">
    // The floor has a layer to itself, so that it isn't painted again whenever something moves.
    <svg viewBox={svg.view_box(picture)} aria-hidden="true">
      <defs><zebra_art.Definitions herd={play.puzzle.herd} bands={play.bands}/></defs>
      <g id="floor"><scenery.Floor bands={play.bands}/></g>
      <scenery.Walls thickness={wall_thickness}/>
    </svg>
    <svg id="room" viewBox={svg.view_box(picture)} role="img" aria-label="The gallery floor">
      <herd.Tiles/>
      if play.waiting is some(zebra) {
        <guides.Forecast zebra={zebra}/>
        <guides.Waiting zebra={zebra}/>
      }
      <scenery.Furniture room={play.puzzle.room}/>
    </svg>
  </div>
}
