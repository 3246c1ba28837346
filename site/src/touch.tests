// Returns each value that these signals set a slider to.
fn values_set_by(signals: [Signal]) -> List<Int> {
  var touch = Touch.idle, values = List<Int>()
  for signal in signals {
    (next, value) = touch.after(signal)
    touch = next
    if value is some(amount) { values.push(amount) }
  }

  values
}

// The finger lands on a slider that's at 1.
test values_set_by {
  // The mouse and the keys set it at once.
  [:clear, :input(5), :input(6), :lift]                                     => [5, 6]

  // A tap sets it as the finger lifts, unless it stopped the page.
  [:land(1, false), :touch_start, :input(5)]                                => []
  [:land(1, false), :touch_start, :input(5), :lift, :clear]                 => [5]
  [:land(1, true), :touch_start, :input(5), :lift, :clear]                  => []

  // A drag along it sets it as the finger moves.
  [:land(1, true), :touch_start, :input(5), :input(6), :input(7), :lift]    => [6, 7]

  // A swipe that scrolls leaves it as it was, and so does a second finger.
  [:land(1, false), :touch_start, :input(5), :cancel, :input(6), :clear]    => []
  [:land(1, false), :touch_start, :input(5), :input(6), :cancel, :input(7)] => [6, 1]
  [:touch_start, :input(5), :clear, :input(6)]                              => [6]
}
