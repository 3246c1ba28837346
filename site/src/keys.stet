// The keyboard's shortcuts.
import widgets/shortcuts { Command, Keys }
import ./aim
import ./hints
import ./play

pub type Move = steer(Int) | push(Int) | spin(Int) | flick | peek | take_back | cancel

fn command(id: Move, label: Str, keys: Keys) -> Command<Move> { Command { id, label, keys } }

const take_back = command(:take_back, "Take a flick back", "u")

pub const commands: List<Command<Move>> = [
  command(:steer(-2), "Aim left", "left"),
  command(:steer(2), "Aim right", "right"),
  command(:push(3), "Stronger", "up"),
  command(:push(-3), "Gentler", "down"),
  command(:spin(-1), "Spin counterclockwise", "q"),
  command(:spin(1), "Spin clockwise", "e"),
  command(:flick, "Flick", "f"),
  command(:peek, "Peek", "p"),
  take_back,
  command(:cancel, "Call off a drag", "escape"),
]

const strides: List<Command<Move>> = [
  command(:steer(-30), "Aim far left", "shift+left"),
  command(:steer(30), "Aim far right", "shift+right"),
  command(:push(40), "Much stronger", "shift+up"),
  command(:push(-40), "Much gentler", "shift+down"),
  command(:spin(-15), "Spin far counterclockwise", "shift+q"),
  command(:spin(15), "Spin far clockwise", "shift+e"),
]

var listener = shortcuts.Listener()

const scrolling_keys: List<Text> = [" ", "PageUp", "PageDown", "Home", "End"]

pub fn press(event: KeyEvent) {
  if aim.hold is not none and scrolling_keys.has(event.key) { event.prevent_default() }

  // Once the herd is down, the arrow keys go back to scrolling the page.
  heard: List<Command<Move>> = if play.round.next_zebra() is none {
    [take_back]
  } else {
    commands + strides
  }

  move = @listener.press(event, heard) else return
  match move {
    :steer(tenths) => aim.set(aim.flick.adjusted(direction: tenths))
    :push(amount) => aim.set(aim.flick.adjusted(strength: amount))
    :spin(degrees) => aim.spin_by(degrees)
    :flick => if not event.repeat { aim.release() }
    :peek => hints.peek()
    :take_back => if not event.repeat { play.take_back() }
    :cancel => aim.cancel_drag()
  }
}
