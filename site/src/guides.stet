// What's drawn on the floor to help with the aim.
import ./aim
import ./geometry { Pose }
import ./play
import ./svg
import ./tile
import ./zebra_art { Coat, Edge, Eye }

pub view Waiting(zebra: Int) {
  <g class="waiting" transform={svg.placed_at(aim.start)}>
    <circle class="mat" r={tile.reach + 4.0}/>
    <Coat zebra={zebra}/>
    <Edge ink={:dark}/>
    <Eye/>
  </g>
}

// Shows where the flick would leave its zebra, and any others that it would move.
pub view Forecast(zebra: Int) {
  live trail = svg.line_through(aim.forecast.frames.map(poses => poses[zebra].position))

  <path class="trail casing" d={@trail}/>
  <path class="trail" d={@trail}/>
  for other, pose in aim.forecast.rest key other {
    if play.round.poses.get(other) != pose { <Ghost zebra={other} pose={pose}/> }
  }
  for i, bump in aim.forecast.bumps key i {
    <path class="bump" transform={svg.moved_to(bump.point)} d="M0-17 4-6 15-9 8 0 15 9 4 6 0 17-4 6-15 9-8 0-15-9-4-6Z"/>
  }
}

view Ghost(zebra: Int, pose: Pose) {
  <g class="ghost-tile" transform={svg.placed_at(pose)}>
    if play.gallery.guide != :outline { <Coat zebra={zebra}/> }
    <Edge ink={:aim}/>
  </g>
}
