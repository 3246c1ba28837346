// The zebras that have been flicked, on the floor and in the panel's list.
import ./play
import ./svg
import ./zebra_art { Coat, Edge, Eye, Ink, Portrait }

fn is_moving(zebra: Int) -> Bool { play.round.poses.get(zebra) != play.poses.get(zebra) }

fn ink_of(zebra: Int) -> Ink {
  if is_moving(zebra) { :aim } else if play.round.is_hidden(zebra) { :good } else { :bad }
}

pub view Tiles() {
  for zebra, pose in play.poses key zebra {
    <g class="tile" transform={svg.placed_at(pose)}>
      <Coat zebra={zebra}/>
      <Edge ink={ink_of(zebra)} is_faint={not is_moving(zebra)}/>
      <Eye/>
    </g>
  }
}

pub view Roster() {
  <section class="roster" aria-label="The herd">
    <p class="needed">"A zebra is safe at " <strong>"{play.puzzle.needed}% hidden"</strong></p>
    <ul>
      for zebra, animal in play.puzzle.herd key zebra {
        <li aria-current={play.waiting == zebra}>
          <Portrait zebra={zebra}/>
          <span class="name">{animal.name}</span>
          if play.sightings.get(zebra) is some(sighting) {
            <Meter percent={sighting.percent_hidden()} is_safe={play.round.is_hidden(zebra)}/>
          } else {
            <span class="state muted">if play.round.next_zebra() == zebra { "up now" } else { "waiting" }</span>
          }
        </li>
      }
    </ul>
  </section>
}

view Meter(percent: Int, is_safe: Bool) {
  <span class="meter" class.safe={is_safe}>
    <span class="fill" style.width="{percent}%"></span>
    <span class="mark" style.left="{play.puzzle.needed}%"></span>
  </span>
  <span class="state" class.safe={is_safe}>"{percent}%"</span>
}
