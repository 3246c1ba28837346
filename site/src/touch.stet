// What a touch does to a slider.
//
// A browser sets a slider as soon as a finger lands on it, before it knows whether the finger is
// going to scroll. So a touch's first value is held back until the finger lifts, or slides on.

// `before` is the slider's value as the finger landed. A touch that stops the page from coasting is
// braking, and isn't a tap.
pub type Touch =
  | idle
  | landed(before: Int, is_braking: Bool)
  | held_back(before: Int, tap: Int?)
  | sliding(before: Int)
  | scrolling

// What the browser tells a slider.
pub type Signal =
  // A finger or a pen has come down.
  | land(before: Int, is_braking: Bool)
  // This follows `land`, but comes alone if another finger is scrolling.
  | touch_start
  | input(value: Int)
  | lift
  // The browser has taken the touch to scroll with, though it may go on sliding too.
  | cancel
  // The touch is over, or the mouse or a key has taken its place.
  | clear

// Returns what the touch becomes, and the value to set the slider to, if any.
pub fn Touch.after(self, signal: Signal) -> (Touch, Int?) {
  match (self, signal) {
    (_, :land(before, is_braking)) => (:landed(before, is_braking), none)
    (:idle, :touch_start) => (:scrolling, none)
    (_, :touch_start) => (self, none)
    (:idle, :input(value)) => (:idle, value)
    (:landed(before, false), :input(value)) => (:held_back(before, value), none)
    (:landed(before, true), :input(_)) => (:held_back(before, none), none)
    (:held_back(before, _) | :sliding(before), :input(value)) => (:sliding(before), value)
    (:scrolling, :input(_)) => (:scrolling, none)
    (:held_back(_, tap), :lift) => (:idle, tap)
    (:sliding(before), :cancel) => (:scrolling, before)
    (_, :cancel) => (:scrolling, none)
    (_, :lift | :clear) => (:idle, none)
  }
}
