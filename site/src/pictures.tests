// Takes pictures of the page, and says what the rules would have in each part of them. A page test
// can't read pixels, so test/pictures.mjs runs this and compares the two.
import test_tabs { BrowserTab, becomes_true, wait }
import ./flick { Flick }
import ./floor { Shade, bounds }
import ./gallery { Gallery }
import ./geometry { Area, Pose, Vector }
import ./hands { Hand, Lens, board_lens, lens_of }
import ./helpers { is_inside }
import ./playing {
  flicks_with_errors, inspections, line_up, play_in, pose_of, roster, skip_to_result,
}
import ./room { Room }
import ./round { Round }
import ./tile
import ./tour { long_benches, rotunda, thumbprint }

with test_tabs

// The script knows each of these by its first letter. In a bench's shadow, black is only `dark`
// and white is only `light`.
type Paint = black | white | dark | light | furniture | plaster | unknown

data Tile { home: Pose, pose: Pose }
data Scene { room: Room, tiles: List<Tile> }

fn Tile.point_under(self, point: Vector) -> Vector { (point - @pose.position).turned(-@pose.angle) }

fn Scene.paint_at(self, point: Vector) -> Paint {
  if not bounds.has(point) {
    // The skirting is left out, and so are the board's rounded corners.
    beyond = point - bounds.nearest_to(point)
    is_in_a_corner = beyond.x != 0.0 and beyond.y != 0.0
    return if beyond.length() <= 6.0 or is_in_a_corner { :unknown } else { :plaster }
  }

  if not @room.is_in_view(point) { return :furniture }
  for pot in @room.planters {
    if point.distance_to(pot.center) < pot.radius { return :furniture }
    if point.distance_to(pot.center) < pot.radius + 12.0 { return :unknown }
  }

  var shade = @room.floor.shade_at(point)
  for zebra in @tiles {
    if point.distance_to(zebra.pose.position) > tile.reach { continue }
    on_coat = zebra.point_under(point)
    is_the_eye = on_coat.distance_to(Vector { x: 70.0, y: -50.0 }) < 9.0
    if is_the_eye { return :unknown }
    if is_inside(on_coat, [tile.outline]) { shade = @room.coat_at(zebra.home, on_coat) }
  }

  if @room.benches.any(bench => bench.grown_by(9.0).has(point)) {
    if shade == :black { :dark } else { :light }
  } else {
    if shade == :black { :black } else { :white }
  }
}

// A pixel that's this near a change of color may be a blend of the two.
const blur = 1.5

fn is_one_shade(shades: [Shade]) -> Bool { shades.all(shade => shade == shades[0]) }

// Where an outline runs beside the edge of a band, it leaves a sliver that's too thin to find. So
// this keeps away from the edges in the floor and in each coat, even those that are covered.
fn Scene.paint_around(self, point: Vector, margin: F64) -> Paint {
  paint = @paint_at(point)
  near =
    [-margin, 0.0, margin].flat_map(x => [-margin, 0.0, margin].map(y => point + Vector { x, y }))
  coats = @tiles.filter(zebra => point.distance_to(zebra.pose.position) < tile.reach)
  is_plain = near.all(other => @paint_at(other) == paint)
    and coats.all(
      zebra => is_one_shade(near.map(other => @room.coat_at(zebra.home, zebra.point_under(other))))
    )
    and (coats.is_empty() or is_one_shade(near.map(other => @room.floor.shade_at(other))))
  if is_plain { paint } else { :unknown }
}

// What a picture is of. Every `spacing`th pixel is compared.
data Frame { lens: Lens, spacing: Int, is_round: Bool = false }

// Returns the picture's name, its grid's corner and spacing, and a word for each row of the grid.
fn take_picture(tab: BrowserTab, name: Str, frame: Frame, scene: Scene) -> Text {
  tab.screenshot(name)
  Lens { box, area, scale } = frame.lens
  [left, top, right, bottom] = [box.x, box.y, box.x + box.width, box.y + box.height].map(
    edge => edge.to_int_clamped(0, 9999)
  ) else panic("a box has four edges")
  var words: List<Text> = ["{name} {left} {top} {frame.spacing}"]
  for y in top..bottom by frame.spacing {
    var row = ""
    for x in left..right by frame.spacing {
      point = frame.lens.point_at(Vector { x: F64(x) + 0.5, y: F64(y) + 0.5 })
      is_cut_off = not area.grown_by(-blur * scale).has(point)
        or (frame.is_round and point.distance_to(area.center()) > area.width() / 2.0 - blur * scale)
      paint = if is_cut_off { Paint.unknown } else { scene.paint_around(point, blur * scale) }
      row.add(paint.name[..1])
    }

    words.push(row)
  }

  words.join(" ")
}

fn open_wide() -> BrowserTab { Hand.mouse.open(1400, 1000) }

// Until the lion arrives, the zebras lie low, and the board has nothing on it but what it judges.
fn lions_view(gallery: Gallery, flicks: [Flick]) -> Text {
  tab = open_wide()
  round = play_in(tab, gallery, flicks)
  tiles =
    List.filled_by(flicks.size, i => Tile { home: round.puzzle.herd[i].home, pose: round.poses[i] })
  frame = Frame { lens: board_lens(tab), spacing: 5 }
  take_picture(tab, gallery.id, frame, Scene { room: round.puzzle.room, tiles })
}

// Two zebras are perfect, one is a little out, and one is far out and partly under a bench.
pub fn among_benches() -> Text {
  lions_view(long_benches, flicks_with_errors(long_benches, [0, 8, 70, 0]))
}

pub fn among_rings_and_a_planter() -> Text {
  lions_view(thumbprint, [-500, 500, -250, 250, 0].map(direction => Flick {
    direction,
    strength: 700,
    spin: 100,
  }))
}

// The second zebra would bump the first, and stop partly under a bench.
pub fn close_up_after_a_bump() -> Text {
  tab = open_wide()
  round = play_in(tab, long_benches, [Flick { strength: 500 }])
  flick = Flick { strength: 560, spin: 40 }
  pose = round.foresee(flick).rest[1]
  expect pose.position.distance_to(flick.target(round.start()).position) > 50.0
  close_up(tab, "close-up", round, flick)
}

// The zebra would stop with its feet to the far wall, and the close-up sees past the board's edge.
pub fn close_up_beside_a_wall() -> Text {
  tab = open_wide()
  round = play_in(tab, thumbprint, [])
  close_up(tab, "close-up-wall", round, Flick { direction: 290, strength: 820, spin: 180 })
}

fn close_up(tab: BrowserTab, name: Str, round: Round, flick: Flick) -> Text {
  line_up(tab, flick)
  zebra = round.poses.size
  pose = round.foresee(flick).rest[zebra]
  area = Area.around(pose.position, tile.reach)
  frame = Frame { lens: lens_of(tab, ".close-up", area, border: 4.0), spacing: 2, is_round: true }
  tiles = [Tile { home: round.puzzle.herd[zebra].home, pose }]
  take_picture(tab, name, frame, Scene { room: round.puzzle.room, tiles })
}

// A mark can be as short as one place of the outline, so these pictures are large.
fn open_large() -> BrowserTab { Hand.mouse.open(2000, 1500) }

// What a place of an outline should show. The script knows these by their first letters too.
type Verdict = marked | unmarked | either

// Returns the picture's name, and a letter and a pixel for each of these points of the floor.
fn take_samples(tab: BrowserTab, name: Str, samples: [(Verdict, Vector)]) -> Text {
  tab.screenshot(name)
  lens = board_lens(tab)
  words = samples.map(((verdict, point)) => {
    pixel = lens.pixel_of(point)
    "{verdict.name[..1]}_{pixel.x.to_int_clamped(0, 9999)}_{pixel.y.to_int_clamped(0, 9999)}"
  })

  "{name} {words.join(" ")}"
}

// In The Thumbprint, these leave Zola caught, and the others hidden by 80% to 100%.
const near_misses = [
  Flick { direction: -97, strength: 493, spin: 82 },
  Flick { direction: 283, strength: 599, spin: 109 },
  Flick { direction: 561, strength: 594, spin: -180 },
  Flick { direction: -684, strength: 518, spin: 42 },
  Flick { direction: 750, strength: 438, spin: 17 },
]

// The outlines and the names take a moment to fade in.
fn show_settled_result(tab: BrowserTab) {
  skip_to_result(tab)
  wait(2s)
}

pub fn outline_of_a_caught_zebra() -> Text {
  tab = open_large()
  round = play_in(tab, thumbprint, near_misses)
  show_settled_result(tab)
  expect inspections(tab)[0] == "Zola was spotted" and roster(tab)[2] == "74%"
  take_samples(tab, "caught", tile.rim.map(point => (Verdict.either, round.poses[2].place(point))))
}

// This leaves out a place that a name, the furniture or a mark that's beside it may cover.
fn verdicts(round: Round, zebras: [Int]) -> List<(Verdict, Vector)> {
  room = round.puzzle.room
  places = zebras.flat_map(zebra => tile.rim.map(point => {
    place = round.poses[zebra].place(point)
    is_match = room.coat_at(round.puzzle.herd[zebra].home, point) == room.floor.shade_at(place)
    (if is_match { Verdict.unmarked } else { Verdict.marked }, place)
  }))

  marks = places.filter(((verdict, _)) => verdict == :marked)
  places.filter(((verdict, place)) => {
    (verdict == :marked or marks.all(((_, mark)) => mark.distance_to(place) > 6.5))
      and round.poses.all(pose => pose.position.distance_to(place) > 45.0)
      and room.benches.all(bench => not bench.grown_by(12.0).has(place))
      and room.planters.all(pot => pot.center.distance_to(place) > pot.radius + 12.0)
  })
}

pub fn outlines_while_aiming() -> Text {
  tab = open_large()
  round = play_in(tab, thumbprint, near_misses[..4])

  // This keeps the ghost and its ring out of the way.
  line_up(tab, Flick { strength: 0 })
  wait(2s)
  take_samples(tab, "outlines-aiming", verdicts(round, [0, 1, 2, 3]))
}

// The lion's head covers some of the zebra.
pub fn outline_under_the_nose() -> Text {
  tab = open_large()
  round = play_in(tab, thumbprint, near_misses)
  expect becomes_true(10s, () => tab.is_visible("sniff sniff…"))
  head = pose_of(tab, ".lion").position
  take_samples(
    tab,
    "outline-sniffed",
    verdicts(round, [2]).filter(((_, place)) => place.distance_to(head) > 130.0),
  )
}

pub fn outlines_in_the_result() -> Text {
  tab = open_large()
  round = play_in(tab, thumbprint, near_misses)
  show_settled_result(tab)
  take_samples(tab, "outlines-result", verdicts(round, [0, 1, 2, 3, 4]))
}

// Each zebra nudges the one before, so they end up touching, and three are caught.
pub fn outlines_in_a_crowd() -> Text {
  tab = open_large()
  round = play_in(tab, rotunda, [600, 480, 360, 240].map(strength => Flick { strength, spin: 25 }))
  show_settled_result(tab)
  take_samples(tab, "outlines-crowd", verdicts(round, [0, 1, 2, 3]))
}
