import ./helpers { at, striped }
import ./round { Puzzle, Zebra }

// Every coat was copied from the middle of the room, where a stripe begins.
fn round_after(flicks: [Flick]) -> Round {
  names: List<Text> = ["Ann", "Bo", "Cy", "Di"]
  herd = names.map(name => Zebra { name, home: at(600.0, 450.0) })
  var round = Round(Puzzle { room: striped, herd, needed: 90, perfect_flicks: [Flick {}; 4] })
  for flick in flicks { _ = round.flick(flick) }
  round
}

fn news_of(flicks: [Flick]) -> Text {
  news(round_after(flicks[..flicks.size - 1]), round_after(flicks))
}

fn sideways(distance: Int) -> Flick {
  Flick { direction: 900 * distance.sign(), strength: distance.abs() }
}

test "the news says how a zebra landed, and leaves out those that didn't move" {
  expect news_of([sideways(20)]) == "Ann sticks out, at only 0% hidden."
  expect news_of([sideways(300), sideways(-400)]) == "Bo has vanished completely!"
}

test "the news tells of a zebra that's knocked out of hiding" {
  expect news_of([Flick { strength: 300 }, Flick { strength: 450 }])
    .ends_with(" Ann was knocked out of hiding!")
}

test "no flick's news is longer than the longest" (flicks: [Flick; 4]) {
  for count in 1..=4 {
    expect news_of(flicks[..count]).size <= longest_news(round_after([]).puzzle).size
  }
}

test nudge_words {
  false, true  => "was nudged into hiding!"
  true, false  => "was knocked out of hiding!"
  true, true   => "was nudged, but is still hidden."
  false, false => "was nudged, and still shows."
}

test "the summary counts a zebra that was never inspected as having got away" {
  var round = round_after([sideways(460), sideways(-460), sideways(240), sideways(-240)])
  for _ in 0..3 { round.inspect() }
  expect summary(round) == "2 of 4 zebras got away. On average, the herd was 50% hidden."
}

test "a verdict gives the zebra's own figure" {
  var round = round_after([sideways(460), sideways(-440), sideways(240), sideways(-240)])
  for _ in 0..2 { round.inspect() }
  expect verdict(round, 0) == "Ann was 0% hidden, which wasn't enough."
  expect verdict(round, 1) == "Bo was 100% hidden, which fooled the lion."
}
