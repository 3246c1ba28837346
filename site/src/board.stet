// The room, with everything that's in it.
import ./aim
import ./floor { bounds }
import ./geometry { Vector }
import ./guides
import ./herd
import ./inspection
import ./labels { Labels }
import ./play
import ./scenery
import ./svg
import ./zebra_art

const wall_thickness = 24.0
const picture = bounds.grown_by(wall_thickness)

fn pixel_of(event: PointerEvent) -> Vector { Vector { x: event.client_x, y: event.client_y } }

// The picture may be drawn at any size, and anywhere in the window.
fn press(event: PointerEvent) {
  scale = picture.width() / event.width
  corner = pixel_of(event) - Vector { x: event.x, y: event.y }
  origin = Vector { x: picture.left, y: picture.top } - corner * scale
  aim.press(event.id, pixel_of(event), aim.Projection { origin, scale }, event.touch)
}

// Where the mouse was when its wheel last scrolled the page.
var scrolled_from = Vector {}

action expect_more_scrolling() {
  restart if running

  await sleep(1s)
}

// Hears each turn of the wheel that isn't a spin, wherever it is. A strong pull takes the mouse off
// the board, which mustn't be scrolled from under it.
pub fn scroll_with_wheel(event: PointerEvent) {
  if aim.hold is not none {
    event.prevent_default()
  } else if event.dy != 0.0 and not event.ctrl {
    @scrolled_from = pixel_of(event)
    expect_more_scrolling()
  }
}

// A scroll can bring the board under a mouse that hasn't moved.
fn is_still_scrolling(event: PointerEvent) -> Bool {
  aim.hold is none
    and expect_more_scrolling.running
    and pixel_of(event).distance_to(@scrolled_from) < 10.0
}

// A mouse's notch spins the zebra by four degrees or so, and a trackpad's smallest step by one.
fn turn_wheel(event: PointerEvent) {
  if play.waiting is none or event.ctrl or event.dy == 0.0 or is_still_scrolling(event) { return }
  event.prevent_default()
  event.stop_propagation()
  degrees = (event.dy.abs() / 30.0).ceil().to_int_clamped(1, 15)
  aim.spin_by(if event.dy < 0.0 { -degrees } else { degrees })
}

pub view Board() {
  <div class="board">
    // The floor has a layer to itself, so that it isn't painted again whenever something moves.
    <svg viewBox={svg.view_box(picture)} aria-hidden="true">
      <defs><zebra_art.Definitions herd={play.puzzle.herd} bands={play.bands}/></defs>
      <g id="floor"><scenery.Floor bands={play.bands}/></g>
      <scenery.Walls thickness={wall_thickness}/>
    </svg>
    <svg
      id="room"
      class.aiming={play.waiting is not none}
      class.dragging={aim.hold is not none}
      viewBox={svg.view_box(picture)}
      role="img"
      aria-label="The gallery floor"
      on.pointerdown={if event.button == 0 { press(event) }}
      on.pointermove={aim.move(event.id, pixel_of(event))}
      on.pointerup={aim.lift(event.id)}
      on.pointercancel={aim.lose(event.id)}
      on.wheel={turn_wheel(event)}
    >
      <herd.Tiles/>
      <guides.Chalk/>
      if play.waiting is some(zebra) {
        <guides.Forecast zebra={zebra}/>
        <guides.Waiting zebra={zebra}/>
      }
      <scenery.Furniture room={play.puzzle.room}/>
      <guides.RingMark/>
      <guides.ChalkNames/>
      if play.waiting is not none and aim.pull is none { <guides.Ring/> }
      if play.stage == :inspecting { <inspection.Visit/> }
    </svg>
    <Labels board={picture}/>
  </div>
}
