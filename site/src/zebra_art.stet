// Drawings of a zebra tile. Each is drawn about the origin, for its caller to put in place.
import ./floor
import ./geometry { Area, Polygon }
import ./round { Zebra }
import ./svg
import ./tile

// The other drawings refer to these, so they're drawn once on the page.
pub view Definitions(herd: [Zebra], bands: [Polygon]) {
  <path id="zebra-shape" d={svg.shapes([tile.outline])}/>
  <clipPath id="zebra-clip"><use href="#zebra-shape"/></clipPath>
  for i, zebra in herd key i {
    <g id="coat-{i}" clip-path="url(#zebra-clip)">
      <g class="flattened">
        <circle class="white" r={tile.reach}/>
        <path
          class="black"
          transform={svg.lifted_from(zebra.home)}
          d={svg.shapes(floor.crop(bands, Area.around(zebra.home.position, tile.reach)))}
        />
      </g>
    </g>
  }
}

pub view Coat(zebra: Int) {
  <use class="coat" href="#coat-{zebra}"/>
}

pub type Ink = unseen | dark | aim | chalk | found | good | bad

pub view Edge(ink: Ink, is_faint: Bool = false) {
  <use class="edge {ink.name}" class.faint={is_faint} href="#zebra-shape"/>
}

pub view Eye(is_shut: Bool = false) {
  <g transform="translate(70 -50)">
    <g class="eye" class.shut={is_shut}>
      <circle class="eyeball" r="6.5"/>
      <circle class="pupil" cx="1.5" r="3.4"/>
    </g>
  </g>
}

pub view Eyelid() {
  <g class="eyelid" transform="translate(70 -50)">
    <circle class="eyeball" r="8"/>
    <path d="M-5.5-1Q0 6 5.5-1"/>
  </g>
}

// Three Zs, which rise to the right.
pub view Snore() {
  zs = "M6-26h12l-12 13h12M26-48h17l-17 19h17M52-78h24l-24 27h24"

  <g class="snore">
    <path class="casing" d={zs}/>
    <path d={zs}/>
  </g>
}

// A zebra on its own, as large as will fit.
pub view Portrait(zebra: Int, is_asleep: Bool) {
  <svg class="portrait" viewBox="-100 -90 204 164" aria-hidden="true">
    <Coat zebra={zebra}/>
    <Edge ink={:aim}/>
    if is_asleep {
      <Eyelid/>
      <g transform="translate(-100 5) scale(1.2)"><Snore/></g>
    } else {
      <Eye/>
    }
  </svg>
}
