import ./tour { closing_time, midnight, palm_court, thumbprint }

type Place = Int where 0 <= it <= 20

const pot = Disc { center: Vector { x: 600.0, y: 300.0 }, radius: 42.0 }

test "the lion walks round a planter, and ends with its nose on the spot" (
  across: Place,
  down: Place,
) {
  spot = Vector { x: 60.0 * F64(across), y: 45.0 * F64(down) }
  if spot.distance_to(pot.center) < pot.radius { return }
  stance = stand_at(spot, bounds.center(), [pot])
  route = walk(entrance, stance, [pot])
  expect along(route, 0.0) == entrance
  expect along(route, length_of(route) + 1.0).place(Vector { x: nose_length }).distance_to(spot)
    < 1e-6
  expect route.all(pose => pose.position.distance_to(pot.center) > pot.radius + berth - 1e-6)
}

test "with room to spare, the lion faces the zebra" {
  stance = stand_at(Vector { x: 500.0, y: 600.0 }, Vector { x: 600.0, y: 600.0 }, [])
  expect stance == Pose { position: Vector { x: 438.0, y: 600.0 } }
}

// The spots reach the walls and the corners, and each walk starts where the last one ended.
test "from any stance, the lion ends in the room and off the planters, with its nose on the spot" {
  planters = each(palm_court, thumbprint, closing_time, midnight).room().planters
  var lion = entrance
  for across in 0..=20 {
    for down in 0..=20 {
      spot = Vector { x: 60.0 * F64(across), y: 45.0 * F64(down * 8 % 21) }
      if planters.any(planter => spot.distance_to(planter.center) < planter.radius) { continue }
      zebra = spot + Vector.at_angle(F64(across * 21 + down)) * 70.0
      route = walk(lion, stand_at(spot, zebra, planters), planters)
      lion = along(route, length_of(route))
      expect lion.place(Vector { x: nose_length }).distance_to(spot) < 1e-6
      expect bounds.has(lion.position) and bounds.has(lion.place(Vector { x: -body_length }))
      for planter in planters {
        expect route.all(
          pose => pose.position.distance_to(planter.center) > planter.radius + berth - 1e-6
        )
      }
    }
  }
}
