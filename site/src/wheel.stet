// The mouse's wheel, which spins the zebra over the board, and otherwise scrolls the page.
import ./aim { pixel_of }
import ./geometry { Vector }
import ./play
import ./timing { countdown }

// A scroll can bring the board under the mouse. So the wheel goes on scrolling until it has rested
// for this long, or the mouse is this many pixels from where it last scrolled.
live scrolling = countdown(1s)
const least_move = 10.0

var scrolled_from = Vector {}

fn is_still_scrolling(event: PointerEvent) -> Bool {
  aim.hold is none
    and @scrolling.is_running
    and pixel_of(event).distance_to(@scrolled_from) < least_move
}

// With Ctrl held, the wheel zooms the page.
fn is_up_or_down(event: PointerEvent) -> Bool { event.dy != 0.0 and not event.ctrl }

// A mouse's notch spins the zebra by four degrees or so, and a trackpad's smallest step by one.
pub fn turn_over_board(event: PointerEvent) {
  if play.waiting is none or not is_up_or_down(event) or is_still_scrolling(event) { return }
  event.prevent_default()
  event.stop_propagation()
  degrees = (event.dy.abs() / 30.0).ceil().to_int_clamped(1, 15)
  aim.spin_by(if event.dy < 0.0 { -degrees } else { degrees })
}

// Hears each turn that isn't a spin, wherever it is. A strong pull takes the mouse off the board,
// which mustn't be scrolled from under it.
pub fn turn_over_page(event: PointerEvent) {
  if aim.hold is not none {
    event.prevent_default()
  } else if is_up_or_down(event) {
    @scrolled_from = pixel_of(event)
    @scrolling.start()
  }
}
