// A hidden tab gets no frames, so a longer gap than this is taken for a pause.
const longest_frame_ms = 100.0

// Calls `draw` now and on every frame, with the seconds that have passed, until `duration` has.
pub fn animate(duration: F64, draw: fn(F64)) {
  draw(0.0)
  var seconds = 0.0, last_frame = await Window.next_frame()
  while seconds < duration {
    now = await Window.next_frame()
    seconds = min(duration, seconds + min(now - last_frame, longest_frame_ms) / 1000.0)
    last_frame = now
    draw(seconds)
  }
}

// Turns steady progress from 0 to 1 into progress that starts and ends gently.
pub fn eased(share: F64) -> F64 { share * share * (3.0 - 2.0 * share) }

// Tells whether something happened lately. It runs for this long after it was last started.
pub helper countdown(duration: Duration) {
  pub live is_running = start.running

  pub action start() {
    restart if running

    await sleep(duration)
  }

  pub fn stop() { start.stop() }
}
