test "the lion's places are evenly spaced, all the way round" {
  expect rim.size == rim_size
  for i, place in rim {
    expect 2.0 < place.distance_to(rim[(i + 1) % rim_size]) < 2.9
  }
}

test "the bumpers cover the outline, and stay within reach" {
  for corner in outline {
    expect bumpers.any(disc => disc.center.distance_to(corner) < disc.radius)
  }

  expect bumpers.all(disc => disc.center.length() + disc.radius <= reach)
}

test "the lion's places are on the outline that's drawn" {
  for place in rim {
    is_on_a_side = List
      .filled_by(outline.size, i => (outline[i], outline[(i + 1) % outline.size]))
      .any(((start, end)) => {
        (place.distance_to(start) + place.distance_to(end)).is_near(start.distance_to(end), 1e-9)
      })

    expect is_on_a_side
  }
}
