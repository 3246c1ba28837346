test "a flick's target is where its three numbers say" {
  start = Pose { position: Vector { x: 600.0, y: 770.0 } }
  target = Flick { direction: 300, strength: 400, spin: -90 }.target(start)
  expect target.position.distance_to(Vector { x: 800.0, y: 423.59 }) < 0.01
  expect target.angle.is_near(-pi / 2.0, 1e-9)
}

test "aiming at a flick's target gives the flick back" (flick: Flick) {
  expect flick.strength == 0 or Flick { spin: flick.spin }.with_travel(flick.travel()) == flick
}

test "an aim that's behind the start slides sideways, and one that's too far is cut short" {
  expect Flick {}.with_travel(Vector { x: -50.0, y: 80.0 })
    == Flick { direction: -900, strength: 50 }
  expect Flick {}.with_travel(Vector { y: -5000.0 }) == Flick { direction: 0, strength: 1000 }
}

test "the spin can be wound on for ever" (flick: Flick, degrees: i16) {
  expect (flick.spun_by(degrees).spin - flick.spin - degrees) % 360 == 0
}
