import tasks
import ./tour { tour }

// No claim covers the reading of the clock, or says that different seeds lay different floors.
test "every day for forty years has a floor and an id that no other gallery has" {
  set_time_limit(2m)
  var galleries = copy tour
  for _ in 0..14_610 {
    Window.utc_offset_minutes.answer_next(0)
    galleries.push(todays_gallery())
    _ = tasks.sleep(24h)
  }

  expect Set.of(galleries.map(it => it.id)).size == galleries.size
  expect Set.of(galleries.map(it => "{it.room().floor.edges[..3]}")).size == galleries.size
}
