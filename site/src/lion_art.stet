// The lion, seen from above. Its head is at the origin, and it faces right.
import ./geometry { Pose }
import ./hunt { Mood }
import ./svg

pub view Lion(pose: Pose, mood: Mood, walked: F64) {
  live swing = if mood == :walking { (walked / 26.0).sin() * 22.0 } else { 0.0 }

  <g class="lion {mood.name}" transform={svg.placed_at(pose)}>
    <ellipse class="shadow" cx="-66" rx="128" ry="58"/>
    <Paw x={-38.0 + @swing} y={-50.0}/>
    <Paw x={-38.0 - @swing} y={50.0}/>
    <Paw x={-138.0 - @swing} y={-42.0}/>
    <Paw x={-138.0 + @swing} y={42.0}/>
    <g transform="translate(-176 0)">
      <g class="tail">
        <path class="tail-edge" d="M0 0C-26-16-42 18-70 4"/>
        <path class="tail-fur" d="M0 0C-26-16-42 18-70 4"/>
        <path class="mane" d="M-62 6C-70 20-92 10-96-8-82-12-64-8-62 6Z"/>
      </g>
    </g>
    <path
      class="fur"
      d="M-10-40C-50-54-80-34-112-35-150-48-186-36-186 0S-150 48-112 35C-80 34-50 54-10 40Z"
    />
    <path class="spine" d="M-70 0H-164"/>
    <g class="head"><Head mood={mood}/></g>
  </g>
}

pub view Face() {
  <svg class="face" viewBox="-76 -86 152 152" aria-hidden="true">
    <g transform="rotate(90)"><Head mood={:walking}/></g>
  </svg>
}

view Paw(x: F64, y: F64) {
  <g transform="translate({x.round_to(1)} {y})">
    <rect class="fur" x="-30" y="-15" width="54" height="30" rx="15"/>
    <path class="line" d="M14-5H23M14 5H23"/>
  </g>
}

view Head(mood: Mood) {
  for i in 0..14 {
    <path
      class="mane"
      transform="translate(-10 0) rotate({i * 360 / 14})"
      d="M30-20Q62-22 72 4 52 22 30 20Z"
    />
  }
  <circle class="inner-mane" cx="-8" r="52"/>
  for side in [-1, 1] {
    <circle class="fur" cx="-22" cy={side * 31} r="13"/>
    <circle class="inner-mane" cx="-22" cy={side * 31} r="6"/>
  }
  <path class="fur" d="M-28 0C-28-46 30-46 48-16Q58 0 48 16C30 46-28 46-28 0Z"/>
  if mood == :roaring {
    <ellipse class="mouth" cx="49" rx="17" ry="17"/>
    <path class="fang" d="M44-14 57-10 44-6ZM44 14 57 10 44 6Z"/>
  } else {
    <circle class="muzzle" cx="48" r="9"/>
  }
  for side in [-1, 1] {
    <g transform="scale(1 {side})">
      <circle class="muzzle" cx="36" cy="11" r="13"/>
      <path class="whisker" d="M35 17 32 44M39 17 44 42"/>
      <ellipse class="eyeball" cx="6" cy="17" rx="6.5" ry="7.5"/>
      <circle class="nose" cx="8" cy="16" r="4"/>
      <path
        class="line brow"
        d={if mood == :puzzled { "M-10 9Q-11 19-4 27" } else { "M1 8-7 27" }}
      />
    </g>
  }
  <path class="nose" d="M21-10Q17 0 21 10 33 6 34 0 33-6 21-10Z"/>
}
