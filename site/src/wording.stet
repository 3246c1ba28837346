// How the game's numbers and events are put into words.
import ./flick { Flick }

fn tenths(count: Int) -> Text { "{count / 10}.{count % 10}" }

pub fn direction(flick: Flick) -> Text {
  if flick.direction == 0 { return "straight ahead" }
  side = if flick.direction < 0 { "left" } else { "right" }
  "{tenths(flick.direction.abs())}° {side}"
}

pub fn strength(flick: Flick) -> Text { "{tenths(flick.strength)}%" }

pub fn spin(flick: Flick) -> Text {
  if flick.spin == 0 { return "none" }
  way = if flick.spin < 0 { "counterclockwise" } else { "clockwise" }
  "{flick.spin.abs()}° {way}"
}

pub table headline(stars: Int) -> Str {
  0    => "A feast for the lion"
  1    => "One got past it"
  2    => "A near thing"
  else => "Not a zebra in sight"
}
