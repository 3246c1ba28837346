import ./helpers { is_inside }

const start = Vector { x: 600.0, y: 780.0 }

// This aims at (600, 380).
const aimed = Flick { strength: 400, spin: 20 }

fn unbumped(flick: Flick) -> Pose { flick.target(Pose { position: start }) }

fn dragged(path: [(F64, F64)], is_finger: Bool = false) -> Gesture {
  var gesture = Gesture(
    Vector { x: path[0].0, y: path[0].1 },
    start,
    aimed,
    unbumped(aimed),
    is_finger: is_finger,
  )
  for (x, y) in path[1..] { gesture.move_to(Vector { x, y }) }
  gesture
}

test "a press on the floor aims there, and keeps the spin" {
  expect dragged([(900.0, 380.0)]).flick == Flick { direction: 369, strength: 500, spin: 20 }
}

test "the ghost doesn't jump when it's taken hold of, and follows a finger at half speed" {
  expect dragged([(650.0, 400.0)]).flick == aimed
  expect dragged([(650.0, 400.0), (650.0, 360.0)]).flick.strength == 440
  expect dragged([(650.0, 400.0), (650.0, 360.0)], is_finger: true).flick.strength == 420
}

test "the ring winds on past half a turn" {
  three_quarters = [(740.0, 380.0), (600.0, 520.0), (460.0, 380.0), (600.0, 240.0)]
  expect dragged(three_quarters).flick == Flick { ..aimed, spin: 290 }
}

test "pulling the zebra back aims the other way" {
  gesture = dragged([(600.0, 780.0), (630.0, 820.0)])
  expect gesture.flick == Flick { direction: -369, strength: 300, spin: 20 }
  expect gesture.pull() is not none
}

test "a pull that's brought back to where it began is called off" {
  gesture = dragged([(600.0, 780.0), (630.0, 820.0), (603.0, 784.0)])
  expect gesture.flick == aimed and gesture.pull() is none
}

test "dragging the zebra forward only aims it" {
  gesture = dragged([(600.0, 780.0), (600.0, 280.0)])
  expect gesture.flick.strength == 500 and gesture.pull() is none
}

type Degrees = Int where 0 <= it < 360

fn toward(degrees: Int) -> Vector { Vector.at_angle(F64(degrees).to_radians()) }

// As they're drawn, the ring's line reaches 5.5 to each side, and the knob 22.5 from its middle.
test "whatever the aim, a drag from the ring or its knob changes only the spin" (
  flick: Flick,
  is_over_the_ghost: Bool,
  round_the_ring: Degrees,
  off_center: Degrees,
  path: List<(i8, i8)>,
) {
  (degrees, reach) = each((round_the_ring, 5.5), (flick.spin, 22.5))
  grabbed = start + flick.travel() + toward(degrees) * ring_radius + toward(off_center) * reach
  ghost = if is_over_the_ghost { Pose { position: grabbed } } else { unbumped(flick) }
  var gesture = Gesture(grabbed, start, flick, ghost)
  for (x, y) in path + [(0, 40)] {
    gesture.move_to(grabbed + Vector { x: F64(x), y: F64(y) })
    expect gesture.pull() is none and gesture.flick == Flick { ..flick, spin: gesture.flick.spin }
  }
}

test "whatever the aim, most of the waiting zebra can be pulled back" (flick: Flick) {
  ghost = each(unbumped(flick), Pose { position: start })
  pulls = tile.rim.count(point => {
    var gesture = Gesture(start + point, start, flick, ghost)
    gesture.move_to(start + point + Vector { y: 40.0 })
    gesture.pull() is not none
  })

  expect pulls > tile.rim.size / 2
}

// Nothing else is near this ghost, so a press that misses it is a press on the floor.
test "a ghost that has bounced takes the presses on its coat and its line, and no others" (
  turn: Degrees,
  x: i8,
  y: i8,
) {
  ghost = Pose { position: Vector { x: 200.0, y: 200.0 }, angle: F64(turn).to_radians() }
  on_line = tile.outline[turn % tile.outline.size] + toward(Int(x) * 3) * 1.5
  expect hold_at(ghost.place(on_line), start, aimed, ghost) == :ghost

  spot = Vector { x: F64(x), y: F64(y) }
  hold = hold_at(ghost.place(spot), start, aimed, ghost)
  if is_inside(spot, [tile.outline]) {
    expect hold == :ghost
  } else if tile.rim.all(place => place.distance_to(spot) > 3.0) {
    expect hold == :floor
  }
}

test "the inside of the ring and its grip keep their presses when the ghost has left them" {
  ghost = Pose { position: Vector { x: 200.0, y: 200.0 } }
  holds =
    [600.0, 480.0, 440.0, 400.0].map(x => hold_at(Vector { x, y: 380.0 }, start, aimed, ghost))
  expect holds == [Hold.ghost, Hold.ring, Hold.ring, Hold.floor]
}

test "a hand that stays still on the ghost leaves any aim as it was" (flick: Flick, x: u8, y: u8) {
  ghost = Pose { position: Vector { x: F64(x) * 4.7, y: F64(y) * 3.5 } }
  var gesture = Gesture(ghost.position, start, flick, ghost, is_finger: each(false, true))
  gesture.move_to(ghost.position)
  expect gesture.flick == flick and gesture.pull() is none
}
