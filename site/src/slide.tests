import ./helpers { at, expect_no_overlaps }

const start = at(600.0, 770.0)

type Gentle = Int where 0 <= it <= 330

test "with nothing in the way, a tile stops on its target" (
  direction: flick.Direction,
  strength: Gentle,
  spin: flick.Spin,
) {
  (middle, shot) = (at(600.0, 450.0), Flick { direction, strength, spin })
  slide = simulate_flick([], [], middle, shot)
  expect slide.bumps.is_empty()
  expect slide.rest[0].position.distance_to(shot.target(middle).position) < 1e-6
  expect slide.rest[0].angle.is_near(shot.turn(), 1e-6)
}

test "a tile comes back off a wall, and off a planter" {
  off_wall = simulate_flick([], [], start, Flick { direction: 900, strength: 1000 })
  expect off_wall.bumps[0].point.x >= 1200.0 and off_wall.rest[0].position.x < 1080.0

  planter = Disc { center: Vector { x: 590.0, y: 400.0 }, radius: 40.0 }
  off_planter = simulate_flick([planter], [], start, Flick { strength: 700 })
  expect off_planter.bumps.size > 0 and off_planter.rest[0].position.y > 400.0
}

test "a tile that's hit is pushed on, and one that isn't stays exactly where it was" {
  slide = simulate_flick([], [at(600.0, 450.0), at(150.0, 150.0)], start, Flick { strength: 400 })
  expect slide.rest[0].position.y < 400.0
  expect slide.rest[1] == at(150.0, 150.0)
  expect slide.rest[2].position.y > 450.0
}

test "a slide is played from its start to its rest" {
  slide = simulate_flick([], [], start, Flick { strength: 280 })
  expect slide.seconds().is_near(1.0, 0.02)
  expect slide.poses_at(0.0) == [start] and slide.poses_at(5.0) == slide.rest

  // Under steady friction, three quarters of the way is covered in half the time.
  expect slide.poses_at(0.5)[0].position.y.is_near(560.0, 0.1)
}

// The lion compares a coat with the floor, which is only fair if no tile lies on another.
test "tiles come to rest inside the room, and on top of nothing" (shot: Flick) {
  planter = Disc { center: Vector { x: 850.0, y: 560.0 }, radius: 40.0 }
  crowd = [at(600.0, 480.0), at(400.0, 420.0), at(620.0, 110.0), at(1090.0, 640.0)]
  slide = simulate_flick([planter], crowd, start, shot)
  expect slide.frames.size < most_frames
  expect_no_overlaps(slide.rest, [planter])
}
