// A slider that a finger can scroll the page from.
//
// A browser sets a slider as soon as a finger lands on it, before it knows whether the finger is
// going to scroll. So a touch's first value is held back until the finger lifts, or slides on.
import ./timing { countdown }

type Touch = landed(held_back: Int?) | sliding | scrolling

// This runs while the page is moving. Not every browser says when it has stopped.
live coasting = countdown(150ms)

task hear_scrolls {
  loop {
    await Window.wait_for(["scroll"])
    @coasting.start()
  }
}

task hear_stops {
  loop {
    await Window.wait_for(["scrollend"])
    @coasting.stop()
  }
}

pub view Slider(label: Str, reading: Str, amount: Int, least: Int, most: Int, on.slide: Int) {
  var touch: Touch? = none
  var before_touch = amount

  // A touch that stops the page from coasting isn't a tap.
  var is_braking = false

  fn offer(value: Int) {
    match @touch {
      none => on.slide(value)
      some(:landed(none)) => @touch = :landed(value)
      some(:landed(_)) | some(:sliding) => {
        @touch = :sliding
        on.slide(value)
      }
      some(:scrolling) => {}
    }
  }

  <label class="slider">
    <span>{label}</span>
    <span class="reading">{reading}</span>
    <input
      type="range"
      aria-label={label}
      aria-valuetext={reading}
      min={least}
      max={most}
      value={amount}
      on.input={offer(value)}
      on.pointerdown={
        @touch = if event.touch or event.pen { :landed(none) } else { none }
        @before_touch = amount
        @is_braking = @coasting.is_running
      }
      // While another finger is scrolling, this one has no pointer events.
      on.touchstart={if @touch is none { @touch = :scrolling }}
      on.pointerup={
        if @touch is some(:landed(some(held_back))) and not @is_braking { on.slide(held_back) }
        @touch = none
      }
      // The browser has taken the touch to scroll with, though it may go on sliding too.
      on.pointercancel={
        if @touch == :sliding { on.slide(@before_touch) }
        @touch = :scrolling
      }
      on.touchend={@touch = none}
      on.keydown={
        @touch = none

        // A slider that has the focus keeps the arrow keys for itself.
        if event.key.starts_with("Arrow") { event.stop_propagation() }
      }
    />
  </label>
}
