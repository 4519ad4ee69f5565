// The small drawings that the rest of the page shares.
import ./die { Pips }
import ./piece { Color }
import ./pip_layout { spots }

// The pips of one face, in a square that runs from -1 to 1. Any more that are planned are drawn as
// empty sockets.
pub view Dots(pips: Pips, planned: Pips) {
  for at, spot in spots(max(pips, planned)) key at {
    <circle
      class={if at < pips { "pip" } else { "socket" }}
      cx={spot.x}
      cy={spot.y}
      r={spot.radius}
    />
  }
}

pub view FaceTile(pips: Pips, planned: Pips = 0) {
  <svg class="face-tile" viewBox="-1 -1 2 2" aria-hidden="true">
    <rect x="-1" y="-1" width="2" height="2" rx="0.4"/>
    <Dots pips={pips} planned={planned}/>
  </svg>
}

pub view Name(color: Color) {
  <b class="die-name color-{color.name}">{color.title}</b>
}
