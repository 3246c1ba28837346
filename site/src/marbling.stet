// Makes up floors at random.
import math { pi, tau }
import random { Rng }
import ./floor { Floor, Stir, Weave, bounds, span }
import ./geometry { Area, Vector }

pub data Style {
  band_width: F64,  // This is the average, since bands of one width would all look alike.
  has_rings: Bool = false,
  waves: Int = 2,
  whirls: Int = 0,
}

pub fn between(edit rng: Rng, low: F64, high: F64) -> F64 { low + (high - low) * rng.float() }

pub fn point_in(edit rng: Rng, area: Area) -> Vector {
  Vector {
    x: between(edit rng, area.left, area.right),
    y: between(edit rng, area.top, area.bottom),
  }
}

pub fn marble(style: Style, edit rng: Rng) -> Floor {
  grain = between(edit rng, 0.0, pi)
  weave: Weave = if style.has_rings {
    :rings(point_in(edit rng, bounds.grown_by(-300.0)))
  } else {
    :stripes(grain)
  }

  Floor {
    weave,
    edges: edges(style, edit rng),
    stirs: whirls(style.whirls, edit rng) + waves(style.waves, grain, edit rng),
  }
}

// The finest floor has about 140 edges, so this is only a backstop.
const most_edges = 1000

fn edges(style: Style, edit rng: Rng) -> List<F64> {
  var found = List<F64>(), across = if style.has_rings { 0.0 } else { -span }
  while across < span and found.size < most_edges {
    across += style.band_width * between(edit rng, 0.7, 1.3)
    found.push(across)
  }

  found
}

// The first wave runs along the stripes, so that it bends them, and each one after is shorter.
fn waves(count: Int, grain: F64, edit rng: Rng) -> List<Stir> {
  var stirs = List<Stir>()
  for i in 0..count {
    angle = grain + pi / 2.0 + F64(i) * 1.1 + between(edit rng, -0.3, 0.3)
    length = between(edit rng, 640.0, 860.0) / (1.0 + 0.4 * F64(i))
    height = length * between(edit rng, 0.065, 0.095) / (1.0 + 0.25 * F64(i))
    stirs.push(:wave(angle, height, length, between(edit rng, 0.0, tau)))
  }

  stirs
}

// Whirls are spaced round the room, since two in one place would draw the bands out to threads.
fn whirls(count: Int, edit rng: Rng) -> List<Stir> {
  var stirs = List<Stir>()
  first_angle = between(edit rng, 0.0, tau)
  for i in 0..count {
    outward = Vector.at_angle(first_angle + tau * F64(i) / F64(count))
    center = bounds.center() + Vector { x: outward.x * 340.0, y: outward.y * 230.0 }
    twist = between(edit rng, 1.2, 1.7) * (if i % 2 == 0 { 1.0 } else { -1.0 })
    stirs.push(:whirl(center, between(edit rng, 180.0, 230.0), twist))
  }

  stirs
}
