// A slider that a finger can scroll the page from. `touch` has the rules.
import ./timing { countdown }
import ./touch { Signal, Touch }

// This runs while the page is moving. Not every browser says when it has stopped.
live coasting = countdown(150ms)

task hear_scrolls {
  loop {
    await Window.wait_for(["scroll"])
    @coasting.start()
  }
}

task hear_stops {
  loop {
    await Window.wait_for(["scrollend"])
    @coasting.stop()
  }
}

pub view Slider(label: Str, reading: Str, amount: Int, least: Int, most: Int, on.slide: Int) {
  var touch = Touch.idle

  fn hear(signal: Signal) {
    (next, new_amount) = @touch.after(signal)
    @touch = next
    if new_amount is some(value) { on.slide(value) }
  }

  <label class="slider">
    <span>{label}</span>
    <span class="reading">{reading}</span>
    <input
      type="range"
      aria-label={label}
      aria-valuetext={reading}
      min={least}
      max={most}
      value={amount}
      on.input={hear(:input(value))}
      on.pointerdown={hear(
        if event.touch or event.pen { :land(amount, @coasting.is_running) } else { :clear }
      )}
      on.touchstart={hear(:touch_start)}
      on.pointerup={hear(:lift)}
      on.pointercancel={hear(:cancel)}
      on.touchend={hear(:clear)}
      on.keydown={
        hear(:clear)

        // A slider that has the focus keeps the arrow keys for itself.
        if event.key.starts_with("Arrow") { event.stop_propagation() }
      }
    />
  </label>
}
