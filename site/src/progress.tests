import ./gallery { of_the_day }

const today = of_the_day(2027, 1, 8)

type Stop = Int where 0 <= it <= tour.size
type Move = flick(Flick) | peek

fn opened(text: Str) -> Text? {
  (try (try json.try_decode<Progress>(text)).gallery_to_open(today)).id
}

test "any round reads back as it was played, and opens from its first move until its last flick" (
  stop: Stop,
  moves: List<Move>,
) {
  gallery = tour.get(stop) else today
  var progress = Progress(gallery), flicks = List<Flick>(), peeks = 0
  for move in moves {
    match move {
      :flick(flick) if flicks.size < gallery.flick_count() => {
        progress.add_flick(flick)
        flicks.push(flick)
      }
      :peek if progress.can_peek(gallery) => {
        progress.add_peek(gallery)
        peeks += 1
      }
      else => {}
    }

    text = json.encode(progress)
    expect json.try_decode<Progress>(text) == progress
    expect progress.flicks() == flicks and progress.peeked.size == peeks
    is_half_played = flicks.size + peeks > 0 and flicks.size < gallery.flick_count()
    expect opened(text) == if is_half_played { some(gallery.id) } else { none }
  }
}

fn kept(id: Str, aims: Str, peeked: Str) -> Text {
  `{"gallery_id":"` + id + `","aims":[` + aims + `],"peeked":[` + peeked + "]}"
}

test "a round opens only if some play could have made it" {
  (one, two) = ("[0,500,0]", "[-900,0,360],[900,1000,-360]")
  expect opened(kept("river", two, "0,2")) == "river"
  expect opened(kept("day-20270108", "", "0")) == "day-20270108"
  expect opened(kept("midnight", two, "0,1,2")) == "midnight"
  impossible = each(
    kept("attic", one, ""),
    kept("day-20270107", one, ""),
    kept("day-20270109", one, ""),
    kept("river", "", ""),
    kept("river", "{one},{two}", ""),
    kept("river", "{two},{two}", ""),
    kept("river", "[901,500,0]", ""),
    kept("river", "[0,1001,0]", ""),
    kept("river", "[0,-1,0]", ""),
    kept("river", "[0,500,361]", ""),
    kept("river", "[0,500.5,0]", ""),
    kept("river", "[0,500]", ""),
    kept("river", "[0,500,0,0]", ""),
    kept("river", one, "2"),
    kept("river", one, "-1"),
    kept("river", one, "1,1"),
    kept("river", one, "1,0"),
    kept("river", two, "0,1,2"),
    kept("foyer", one, "0"),
    kept("dormitory", two, ""),
    kept("midnight", "{one},{two}", ""),
    `{"gallery_id":"river","aims":[[0,500,0]]}`,
  )

  expect opened(impossible) is none
}
