// The zebras, on the floor and in the panel's list.
import ./geometry { Pose }
import ./hints
import ./hunt
import ./lion_art
import ./play
import ./svg
import ./tile
import ./zebra_art { Coat, Edge, Eye, Eyelid, Ink, Portrait, Snore }

fn is_moving(zebra: Int) -> Bool { play.round.poses.get(zebra) != play.poses.get(zebra) }

// While the lion is about, a zebra that hasn't been caught has no outline and shuts its eye.
fn is_lying_low(zebra: Int) -> Bool {
  play.stage == :inspecting and not play.round.is_caught(zebra)
}

fn ink_of(zebra: Int) -> Ink {
  if is_moving(zebra) { return :aim }
  if hints.glide > 0.0 { return :found }
  if is_lying_low(zebra) { return :unseen }
  if play.round.is_hidden(zebra) { :good } else { :bad }
}

fn shows_seams(zebra: Int) -> Bool {
  is_under_the_nose = hunt.suspect == zebra and hunt.mood != :walking
  hints.glide == 0.0 and not is_moving(zebra) and (is_under_the_nose or not is_lying_low(zebra))
}

fn is_veiled(zebra: Int) -> Bool {
  shows_seams(zebra) and play.sightings.get(zebra) is some(sighting) and sighting.mismatch() > 0
}

fn looks_caught(zebra: Int) -> Bool { play.round.is_caught(zebra) and not hints.shows_spots }

// Only the lion's roar wakes a sleeper.
fn looks_asleep(zebra: Int) -> Bool {
  play.puzzle.is_sleeper(zebra) and not looks_caught(zebra) and not is_lying_low(zebra)
}

pub view Tiles() {
  // What's drawn round a zebra goes under them all, so that it covers no neighbor's marks.
  for zebra, pose in play.poses key zebra {
    <g transform={svg.placed_at(pose)}>
      if is_veiled(zebra) { <use class="veil" href="#zebra-shape"/> }
      if looks_caught(zebra) and hints.glide == 0.0 {
        <circle class="snare" r={tile.reach + 12.0}/>
      }
    </g>
  }
  for zebra, pose in play.poses key zebra {
    <Tile zebra={zebra} pose={pose.toward(play.puzzle.herd[zebra].home, hints.glide)}/>
  }
}

view Tile(zebra: Int, pose: Pose) {
  live is_outlined = looks_caught(zebra) or is_moving(zebra) or play.stage == :over

  <g class="tile" class.caught={looks_caught(zebra)} transform={svg.placed_at(pose)}>
    <g class="body">
      <Coat zebra={zebra}/>
      if is_veiled(zebra) {
        <use class="veil" href="#zebra-shape" clip-path="url(#zebra-clip)"/>
      }
      <Edge ink={ink_of(zebra)} is_faint={not @is_outlined}/>
      if shows_seams(zebra) and play.sightings.get(zebra) is some(sighting) {
        <path
          class="seams"
          d={sighting.seams().map(seam => svg.line_through(seam.line())).join("")}
        />
      }
      if looks_asleep(zebra) { <Eyelid/> } else { <Eye is_shut={is_lying_low(zebra)}/> }
    </g>
    // In the result, the Zs would cover marks that the lion has judged.
    if looks_asleep(zebra) and play.stage != :over {
      <g transform="rotate({-pose.angle.to_degrees()})"><Snore/></g>
    }
    if not is_lying_low(zebra) and not is_moving(zebra) {
      <text class="name-tag" transform="rotate({-pose.angle.to_degrees()})">
        {play.puzzle.herd[zebra].name}
      </text>
    }
  </g>
}

pub view Roster() {
  <section class="roster" aria-label="The herd">
    <p class="needed">
      <lion_art.Face/>
      <span>
        "The lion is fooled by a zebra whose outline is "
        <strong>"{play.puzzle.needed}% hidden"</strong> "."
      </span>
    </p>
    <ul>
      for zebra, animal in play.puzzle.herd key zebra {
        <li aria-current={play.waiting == zebra}>
          <Portrait zebra={zebra} is_asleep={play.puzzle.is_sleeper(zebra)}/>
          <span class="name">{animal.name}</span>
          if play.puzzle.is_sleeper(zebra) { <span class="sr-only">"asleep"</span> }
          if play.sightings.get(zebra) is some(sighting) {
            <Meter percent={sighting.percent_hidden()} is_safe={play.round.is_hidden(zebra)}/>
          } else {
            <span class="state muted">
              if play.round.next_zebra() == zebra { "up now" } else { "waiting" }
            </span>
          }
        </li>
      }
    </ul>
  </section>
}

view Meter(percent: Int, is_safe: Bool) {
  <span class="meter" class.safe={is_safe}>
    <span class="fill" style.width="{percent}%"></span>
    <span class="mark" style.left="{play.puzzle.needed}%"></span>
  </span>
  <span class="state" class.safe={is_safe}>"{percent}%"</span>
}
