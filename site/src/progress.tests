import ./daily { of_the_day }
import ./tour { foyer }

const today = of_the_day(2027, 1, 8)

type Stop = Int where 0 <= it <= tour.size
type Move = flick(Flick) | peek | take_back

fn opened(text: Str) -> Text? {
  (try (try json.try_decode<Progress>(text)).gallery_to_open(today)).id
}

test "any round reads back as it was played, and opens from its first move until its last flick" (
  stop: Stop,
  moves: List<Move>,
) {
  gallery = tour.get(stop) else today
  var progress = Progress(gallery), flicks = List<Flick>(), peeks = Set<Int>(), take_backs = 0
  var round = Round(gallery.puzzle())
  for move in moves {
    match move {
      :flick(flick) if flicks.size < gallery.flick_count() => {
        progress.add_flick(flick)
        flicks.push(flick)
      }
      :peek if progress.can_peek(gallery) => {
        progress.add_peek(gallery)
        _ = peeks.add(flicks.size)
      }
      :take_back if progress.can_take_back(round) => {
        expect progress.take_back(edit round) == flicks.pop()
        take_backs += 1
      }
      else => {}
    }

    text = json.encode(progress)
    expect json.try_decode<Progress>(text) == progress
    expect progress.flicks() == flicks and progress.peeked.size == peeks.size
    expect progress.has_chalk(gallery) == (gallery.guide == :chalk or peeks.has(flicks.size))
    expect progress.take_backs_left() == 1 - take_backs
    expect progress.can_take_back(round) == (take_backs == 0 and flicks.size > 0)
    is_half_played =
      flicks.size + peeks.size + take_backs > 0 and flicks.size < gallery.flick_count()
    expect opened(text) == if is_half_played { some(gallery.id) } else { none }
  }
}

type FlickCount = Int where 1 <= it <= 5

test "any flick that's taken back leaves the round as it was, and ends the same way again" (
  stop: Stop,
  flicks: [Flick; 5],
  count: FlickCount,
) {
  gallery = tour.get(stop) else today
  var progress = Progress(gallery), round = Round(gallery.puzzle()), before = copy round.poses
  for flick in flicks[..min(count, gallery.flick_count())] {
    before = round.poses
    progress.add_flick(flick)
    _ = round.flick(flick)
  }

  after = copy round.poses
  flick = progress.take_back(edit round)
  expect round.poses == before and progress.is_retrying()
  progress.add_flick(flick)
  _ = round.flick(flick)
  expect round.poses == after and not progress.is_retrying() and not progress.can_take_back(round)
}

test "the last flick can be taken back until the first inspection" {
  var progress = Progress(foyer)
  for _ in 0..3 { progress.add_flick(Flick {}) }
  var round = Round.after(foyer.puzzle(), progress.flicks())
  expect progress.can_take_back(round)
  for _ in 0..3 {
    round.inspect()
    expect not progress.can_take_back(round)
  }
}

fn kept(id: Str, aims: Str, peeked: Str) -> Text {
  `{"gallery_id":"` + id + `","aims":[` + aims + `],"peeked":[` + peeked + "]}"
}

test "a round opens only if some play could have made it" {
  (one, two) = ("[0,500,0]", "[-900,0,360],[900,1000,-360]")
  expect opened(kept("river", two, "0,2")) == "river"
  expect opened(kept("day-20270108", "", "0")) == "day-20270108"
  expect opened(kept("midnight", two, "0,1,2")) == "midnight"
  impossible = each(
    kept("attic", one, ""),
    kept("day-20270107", one, ""),
    kept("day-20270109", one, ""),
    kept("river", "", ""),
    kept("river", "{one},{two}", ""),
    kept("river", "{two},{two}", ""),
    kept("river", "[901,500,0]", ""),
    kept("river", "[0,1001,0]", ""),
    kept("river", "[0,-1,0]", ""),
    kept("river", "[0,500,361]", ""),
    kept("river", "[0,500.5,0]", ""),
    kept("river", "[0,500]", ""),
    kept("river", "[0,500,0,0]", ""),
    kept("river", one, "2"),
    kept("river", one, "-1"),
    kept("river", one, "1,1"),
    kept("river", one, "1,0"),
    kept("river", two, "0,1,2"),
    kept("foyer", one, "0"),
    kept("dormitory", two, ""),
    kept("midnight", "{one},{two}", ""),
    `{"gallery_id":"river","aims":[[0,500,0]]}`,
  )

  expect opened(impossible) is none
}

fn undone(turn: Int, aims: Str, peeked: Str) -> Text {
  kept("river", aims, peeked).replace("}", `,"taken_back":` + "{turn}}")
}

test "and so does one that has had its take-back" {
  (one, two) = ("[0,500,0]", "[0,500,0],[0,300,0]")
  possible = [undone(0, "", ""), undone(0, "", "0,1"), undone(1, one, "2"), undone(0, two, "2")]
  expect possible.all(text => opened(text) == "river")
  impossible = each(
    undone(-1, one, ""),
    undone(2, one, ""),
    undone(0, "", "2"),
    undone(0, "", "1,0"),
    undone(0, one, "2"),
    undone(2, two, "3"),
    undone(1, one, "0,1,2"),
    undone(2, "{one},{two}", ""),
  )

  expect opened(impossible) is none
}
