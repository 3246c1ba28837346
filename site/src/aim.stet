// The flick that the player is lining up.
import ./flick { Flick }
import ./geometry { Vector }
import ./gesture { Gesture }
import ./play

pub fn pixel_of(event: PointerEvent) -> Vector { Vector { x: event.client_x, y: event.client_y } }

// Turns the window's pixels into points of the floor. `origin` is at the window's top left corner.
pub data Projection { origin: Vector, scale: F64 }

fn Projection.point_at(self, pixel: Vector) -> Vector { @origin + pixel * @scale }

// A drag keeps the projection that it began with, so only the hand's own movement changes the aim.
data Drag { pointer_id: Int, projection: Projection, gesture: Gesture }

// A drag's aim is kept apart until it ends, so that calling it off leaves the aim as it was.
var settled = Flick {}
var drag: Drag? = none

pub live flick = @drag?.gesture.flick else @settled
pub live hold = @drag?.gesture.hold
pub live pull: Vector? = if @drag is some(drag) { drag.gesture.pull() } else { none }

pub live start = play.round.start()
pub live target = @flick.target(@start)
pub live forecast = play.round.foresee(@flick)

// Where the waiting zebra would stop, after any bumps.
pub live ghost = @forecast.landing()

pub fn set(chosen: Flick) {
  if play.waiting is none { return }
  @settled = chosen
  @drag = none
}

pub fn spin_by(degrees: Int) {
  if edit @drag is some(drag) { drag.gesture.spin_by(degrees) }
  if play.waiting is not none { @settled = @settled.spun_by(degrees) }
}

pub fn reset() {
  @settled = Flick {}
  @drag = none
}

pub fn release() {
  if play.waiting is none { return }
  play.launch(@flick)
  reset()
}

// Only the first pointer counts, so a second finger doesn't spoil the aim.
pub fn press(pointer_id: Int, pixel: Vector, projection: Projection, is_finger: Bool) {
  if play.waiting is none or (@drag is some(drag) and drag.pointer_id != pointer_id) { return }
  point = projection.point_at(pixel)
  @drag = Drag {
    pointer_id,
    projection,
    gesture: Gesture(point, @start.position, @flick, @ghost, is_finger: is_finger),
  }
}

pub fn move(pointer_id: Int, pixel: Vector) {
  if edit @drag is some(drag) and drag.pointer_id == pointer_id {
    drag.gesture.move_to(drag.projection.point_at(pixel))
  }
}

pub fn lift(pointer_id: Int) {
  if @drag?.pointer_id != pointer_id { return }
  if @pull is none { set(@flick) } else { release() }
}

pub fn lose(pointer_id: Int) {
  if @drag?.pointer_id == pointer_id { cancel_drag() }
}

pub fn cancel_drag() { @drag = none }

// A button that's let go in another window is never reported.
task cancel_on_blur {
  loop {
    await Window.wait_for(["blur"])
    cancel_drag()
  }
}
