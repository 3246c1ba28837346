// The panel that lists the lion's inspections, and how the round went.
import icons { Icon }
import ./hints
import ./hunt
import ./lion { inspections_per_round }
import ./play
import ./tour { next_in_tour }
import ./wording

pub view Report(on.browse) {
  <div class="report-box" class.covering={play.stage == :inspecting}>
    <section class="report" aria-label="The lion's inspections">
      <Stars count={play.round.stars()}/>
      <h3>
        if play.stage == :over {
          {wording.headline(play.round.stars())}
        } else {
          "The lion inspects…"
        }
      </h3>
      <ol>
        for index in 0..inspections_per_round { <Inspection index={index}/> }
      </ol>
      if play.stage == :over {
        <WhatNext on.browse={on.browse()}/>
      } else {
        <button on.click={play.finish()}>"Skip to the result"</button>
      }
    </section>
  </div>
}

// With a star, the way forward is the next gallery, and without one it's another try.
view WhatNext(on.browse) {
  live has_star = play.round.stars() > 0

  <div class="choices">
    <button
      class.primary={not @has_star}
      autofocus={not @has_star}
      on.click={play.enter(play.gallery)}
    >
      "Try again"
    </button>
    <button
      class.primary={@has_star}
      autofocus={@has_star}
      on.click={
        if next_in_tour(play.gallery) is some(next) { play.enter(next) } else { on.browse() }
      }
    >
      if next_in_tour(play.gallery) is none { "Pick a gallery" } else { "Next gallery" }
    </button>
  </div>
  <button class="ghost" on.click={hints.toggle_spots()}>
    if hints.shows_spots { "Show where they stopped" } else { "Show the perfect spots" }
  </button>
}

view Inspection(index: Int) {
  <li>
    if play.round.inspected.get(index) is some(zebra) {
      <strong>{play.puzzle.herd[zebra].name}</strong>
      if play.round.is_caught(zebra) {
        <span class="caught">" was spotted"</span>
      } else {
        <span class="fooled">" fooled the lion"</span>
      }
    } else if index == play.round.inspected.size and hunt.suspect == play.round.suspect() {
      <span>"On the scent…"</span>
    } else {
      <span class="muted">"Still to come"</span>
    }
  </li>
}

pub view Stars(count: Int) {
  <span class="stars" role="img" aria-label="{count} of {inspections_per_round} stars">
    for i in 0..inspections_per_round {
      <span class.earned={i < count}><Icon name={icons.star}/></span>
    }
  </span>
}
