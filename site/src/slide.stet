// Plays a flick out. The whole slide is worked out at once, in fixed steps, so it ends the same way
// on every screen, and the aim can show how.
import ./contact { Contact }
import ./flick { Flick }
import ./geometry { Disc, Pose, Vector }

const steps_per_frame = 4
pub const frames_per_second = 60.0
const step_seconds = 1.0 / (frames_per_second * F64(steps_per_frame))

// Friction stops every slide in about two seconds, so this is only a backstop.
const most_frames = 600

// How much speed a tile loses each second, and the share of its speed that it keeps in a bump.
const friction = 560.0
const bounce = 0.6

// A tile turns as if all of its weight were this far from its center.
const gyration = 56.0

// Pushing one pair of tiles apart can push another pair together, so a step may take a few passes.
const most_passes = 12

// A touch that's slower than this is a scrape, and not a bump.
const least_bump_speed = 12.0

pub data Bump { seconds: F64, point: Vector, speed: F64 }

// Each frame has a pose for every tile, and the one that was flicked comes last.
pub data Slide { frames: List<List<Pose>>, rest: List<Pose>, bumps: List<Bump> }

data Body { pose: Pose, velocity: Vector = Vector {}, spin: F64 = 0.0 }

pub fn simulate_flick(planters: [Disc], resting: [Pose], start: Pose, flick: Flick) -> Slide {
  claim terminates
  claim result.rest.size == resting.size + 1

  var bodies = resting.map(pose => Body { pose }) + [launched(start, flick)]
  var frames = List<List<Pose>>(), bumps = List<Bump>()
  while frames.size < most_frames and bodies.any(body => body.speed() > 0.0) {
    frames.push(bodies.map(body => body.pose))
    for _ in 0..steps_per_frame {
      for edit body in bodies { body.glide() }
      settle(edit bodies, planters, F64(frames.size) / frames_per_second, edit bumps)
    }
  }

  Slide { frames, rest: bodies.map(body => body.pose), bumps }
}

// Returns where the tile that was flicked stops.
pub fn Slide.landing(self) -> Pose { @rest[@rest.size - 1] }

pub fn Slide.seconds(self) -> F64 { F64(@frames.size) / frames_per_second }

pub fn Slide.poses_at(self, seconds: F64) -> List<Pose> {
  progress = seconds * frames_per_second
  frame = progress.floor().to_int_clamped(0, @frames.size)
  if frame == @frames.size { return @rest }
  next = @frames.get(frame + 1) else @rest
  List.filled_by(next.size, i => @frames[frame][i].toward(next[i], progress - F64(frame)))
}

// Gives a tile just enough speed to go as far, and turn as much, as the flick says.
fn launched(start: Pose, flick: Flick) -> Body {
  distance = F64(flick.strength).hypot(flick.turn() * gyration)
  if distance == 0.0 { return Body { pose: start } }
  pace = (2.0 * friction / distance).sqrt()
  Body { pose: start, velocity: flick.travel() * pace, spin: flick.turn() * pace }
}

fn Body.speed(self) -> F64 { @velocity.length().hypot(@spin * gyration) }

// Friction slows the slide and the spin together, so they stop at the same moment, as a coin's do.
fn Body.glide(edit self) {
  speed = @speed()
  if speed == 0.0 { return }
  kept = max(0.0, 1.0 - friction * step_seconds / speed)
  seconds = min(step_seconds, speed / friction) * (1.0 + kept) / 2.0
  @pose.position += @velocity * seconds
  @pose.angle += @spin * seconds
  @velocity = @velocity * kept
  @spin *= kept
}

// Bounces the tiles off whatever they've run into, until nothing overlaps.
fn settle(edit bodies: [Body], planters: [Disc], seconds: F64, edit bumps: List<Bump>) {
  for _ in 0..most_passes {
    touches = bounce_all(edit bodies, planters)
    if touches.is_empty() { return }
    for (point, speed) in touches {
      if speed > least_bump_speed { bumps.push(Bump { seconds, point, speed }) }
    }
  }
}

// Returns the place and the closing speed of each touch.
fn bounce_all(edit bodies: [Body], planters: [Disc]) -> List<(Vector, F64)> {
  var touches = List<(Vector, F64)>()
  for i in 0..bodies.size {
    for j in 0..i {
      touch = contact.with_tile(bodies[i].pose, bodies[j].pose) else continue
      touches.push((touch.point, bounce_apart(edit bodies, i, j, touch)))
    }

    for planter in planters {
      touch = contact.with_planter(bodies[i].pose, planter) else continue
      touches.push((touch.point, bodies[i].bounce_off(touch)))
    }

    if contact.with_walls(bodies[i].pose) is some(touch) {
      touches.push((touch.point, bodies[i].bounce_off(touch)))
    }
  }

  touches
}

fn Body.bounce_off(edit self, touch: Contact) -> F64 {
  closing = max(0.0, -@speed_at(touch))
  @shove(touch, (1.0 + bounce) * closing / @give_at(touch), touch.depth)
  closing
}

fn bounce_apart(edit bodies: [Body], i: Int, j: Int, touch: Contact) -> F64 {
  closing = max(0.0, bodies[j].speed_at(touch) - bodies[i].speed_at(touch))
  impulse = (1.0 + bounce) * closing / (bodies[i].give_at(touch) + bodies[j].give_at(touch))
  bodies[i].shove(touch, impulse, touch.depth / 2.0)
  bodies[j].shove(touch, -impulse, -touch.depth / 2.0)
  closing
}

fn Body.leverage(self, touch: Contact) -> F64 { (touch.point - @pose.position).cross(touch.normal) }

// How fast the touching part of the tile is moving along the normal.
fn Body.speed_at(self, touch: Contact) -> F64 {
  @velocity.dot(touch.normal) + @spin * @leverage(touch)
}

// How much that speed changes for each unit of impulse.
fn Body.give_at(self, touch: Contact) -> F64 { 1.0 + (@leverage(touch) / gyration).powi(2) }

fn Body.shove(edit self, touch: Contact, impulse: F64, distance: F64) {
  @velocity += touch.normal * impulse
  @spin += @leverage(touch) * impulse / (gyration * gyration)
  @pose.position += touch.normal * distance
}
