// Drawings of the room.
import ./floor { bounds }
import ./geometry { Area, Disc, Polygon }
import ./room { Room }
import ./svg

pub view Floor(bands: [Polygon]) {
  <rect class="white" width={bounds.width()} height={bounds.height()}/>
  <path class="black" d={svg.shapes(bands)}/>
}

// The walls cover the loose ends of the bands.
pub view Walls(thickness: F64) {
  live outside = bounds.grown_by(thickness / 2.0)

  <rect
    class="wall"
    x={@outside.left}
    y={@outside.top}
    width={@outside.width()}
    height={@outside.height()}
    stroke-width={thickness}
  />
  <rect class="skirting" x="-3" y="-3" width={bounds.width() + 6.0} height={bounds.height() + 6.0}/>
}

pub view Furniture(room: Room) {
  for i, seat in room.benches key i { <Bench seat={seat}/> }
  for i, pot in room.planters key i { <Planter pot={pot}/> }
}

// The seat is drawn over just the area that the lion can't see.
view Bench(seat: Area) {
  live length = max(seat.width(), seat.height())
  live depth = min(seat.width(), seat.height())
  live turn = if seat.width() < seat.height() { 90 } else { 0 }

  <rect
    class="shadow"
    x={seat.left + 5.0}
    y={seat.top + 8.0}
    width={seat.width()}
    height={seat.height()}
    rx="8"
  />
  <rect
    class="bench"
    x={seat.left}
    y={seat.top}
    width={seat.width()}
    height={seat.height()}
    rx="3"
  />
  <g transform="{svg.moved_to(seat.center())} rotate({@turn})">
    <rect
      class="cushion"
      x={6.0 - @length / 2.0}
      y={6.0 - @depth / 2.0}
      width={@length - 12.0}
      height={@depth - 12.0}
      rx="12"
    />
    for i in -2..=2 {
      <path class="crease" d="M{i * 44 - 22} -20 l44 40 m0 -40 l-44 40"/>
      <circle class="stud" cx={i * 44} r="3.5"/>
    }
  </g>
}

view Planter(pot: Disc) {
  <g transform="{svg.moved_to(pot.center)} scale({pot.radius / 42.0})">
    <circle class="shadow" cx="5" cy="8" r="43"/>
    <circle class="pot" r="39"/>
    <circle class="soil" r="31"/>
    for i in 0..14 {
      <path
        class="frond"
        class.young={i >= 8}
        transform={if i < 8 { "rotate({i * 45})" } else { "rotate({i * 60 + 20}) scale(0.66)" }}
        d="M0 0 Q18 -15 42 -3 Q22 11 0 0 L34 -3"
      />
    }
  </g>
}
