// The room, with everything that's in it.
import ./aim { pixel_of }
import ./floor { bounds }
import ./geometry { Vector }
import ./guides
import ./herd
import ./inspection
import ./labels { Labels }
import ./play
import ./scenery
import ./svg
import ./wheel
import ./zebra_art

const wall_thickness = 24.0
const picture = bounds.grown_by(wall_thickness)

// The picture may be drawn at any size, and anywhere in the window.
fn press(event: PointerEvent) {
  scale = picture.width() / event.width
  corner = pixel_of(event) - Vector { x: event.x, y: event.y }
  origin = Vector { x: picture.left, y: picture.top } - corner * scale
  aim.press(event.id, pixel_of(event), aim.Projection { origin, scale }, event.touch)
}

pub view Board() {
  <div class="board">
    // The floor has a layer to itself, so that it isn't painted again whenever something moves.
    <svg viewBox={svg.view_box(picture)} aria-hidden="true">
      <defs><zebra_art.Definitions herd={play.puzzle.herd} bands={play.bands}/></defs>
      <g id="floor"><scenery.Floor bands={play.bands}/></g>
      <scenery.Walls thickness={wall_thickness}/>
    </svg>
    <svg
      id="room"
      class.aiming={play.waiting is not none}
      class.dragging={aim.hold is not none}
      viewBox={svg.view_box(picture)}
      role="img"
      aria-label="The gallery floor"
      on.pointerdown={if event.button == 0 { press(event) }}
      on.pointermove={aim.move(event.id, pixel_of(event))}
      on.pointerup={aim.lift(event.id)}
      on.pointercancel={aim.lose(event.id)}
      on.wheel={wheel.turn_over_board(event)}
    >
      <herd.Tiles/>
      <guides.Chalk/>
      if play.waiting is some(zebra) {
        <guides.Forecast zebra={zebra}/>
        <guides.Waiting zebra={zebra}/>
      }
      <scenery.Furniture room={play.puzzle.room}/>
      <guides.RingMark/>
      <guides.ChalkNames/>
      if play.waiting is not none and aim.pull is none { <guides.Ring/> }
      if play.stage == :inspecting { <inspection.Visit/> }
    </svg>
    <Labels board={picture}/>
  </div>
}
