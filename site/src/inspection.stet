// The lion on the floor, and the light that follows its gaze.
import ./floor { bounds }
import ./geometry { Area, Vector }
import ./hunt
import ./lion_art { Lion }
import ./play
import ./svg

pub view Visit() {
  if hunt.suspect is some(zebra) and hunt.mood != :walking and play.poses.get(zebra) is some(pose) {
    <circle class="spotlight" transform={svg.moved_to(pose.position)} r="900"/>
  }
  <Lion pose={hunt.lion} mood={hunt.mood} walked={hunt.walked}/>
  if remark() is some(words) {
    <text class="remark {hunt.mood.name}" transform={svg.moved_to(beside_the_lion())}>{words}</text>
  }
}

fn remark() -> Text? {
  match hunt.mood {
    :walking => none
    :sniffing => "sniff sniff…"
    :roaring => "ROAR!"
    :puzzled => "Just floor."
  }
}

// The words go over the lion's back, where they won't cover the zebra, and stay inside the room.
fn beside_the_lion() -> Vector {
  Area { ..bounds.grown_by(-140.0), top: 50.0, bottom: bounds.bottom - 30.0 }.nearest_to(
    hunt.lion.place(Vector { x: -170.0 })
  )
}
