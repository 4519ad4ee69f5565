// The picture of the funnel, the falling pips and the die that catches them.
import ./cube
import ./die { Die, pip_total }
import ./faces { Dots }
import ./plan { cues }
import ./pour { Pour }
import ./stream { Stream, beats_to_fall }

const bead_spacing = 25.0
const row_height = 21.7
const throat_y = 150.0
const landing_y = 326.0

pub view Funnel(stream: Stream, plan: Die?) {
  live pour = stream.pour

  <svg
    class="funnel"
    viewBox="-170 0 340 520"
    role="img"
    aria-label="A funnel with {@pour.pips_left.with_noun("pip", "pips")} in it, above a die"
  >
    <ellipse class="shadow" cy="462" rx="122" ry="46"/>
    <g transform="translate(0 380) scale(76)"><Cube pour={@pour} plan={plan}/></g>
    <path class="chain" d="M -88 26 L -104 -40 M 88 26 L 104 -40"/>
    <path class="glass" d="M -94 26 L -16 160 V 196 H 16 V 160 L 94 26 Z"/>
    <Beads stream={stream} plan={plan}/>
    <path class="shine" d="M -76 44 L -44 98"/>
    <rect class="brass" x="-102" y="16" width="204" height="12" rx="6"/>
    <rect
      class="brass gate"
      class.open={stream.beats > 0.0}
      x="-20"
      y="196"
      width="40"
      height="6"
      rx="3"
    />
    <rect class="brass" x="-22" y="184" width="44" height="12" rx="4"/>
    <text class="supply" x="-104" y="160">{@pour.pips_left}</text>
    <text class="caption" x="-104" y="184">"to pour"</text>
    <text class="face-up" x="104" y="160">{@pour.faces[@pour.face_up]}</text>
    <text class="caption" x="104" y="184">"on face {@pour.face_up + 1}"</text>
  </svg>
}

view Beads(stream: Stream, plan: Die?) {
  live cued: List<Int> = plan.map(die => cues(die, stream.pour)) else []

  if plan is not none and stream.pour.can_turn() {
    <path class="pointers" d="M -112 {landing_y} l -20 -11 v 22 Z m 224 0 l 20 -11 v 22 Z"/>
  }

  // A cut falls halfway between two pips, where a press has the most room to be early or late.
  for pip in -1..pip_total if @cued.has(pip) {
    wait = F64(pip) + 0.5 - stream.beats
    if -F64(beats_to_fall) < wait < 0.0 {
      <Cut y={bead_position(wait).1} presses={@cued.count(cue => cue == pip)}/>
    }
  }

  for pip in stream.pour.pips_landed()..pip_total {
    (x, y) = bead_position(F64(pip) - stream.beats)
    <g class="bead" class.cue={@cued.has(pip)} transform="translate({x} {y})">
      <circle r="11.5"/>
      <circle class="glint" cx="-4" cy="-4" r="2.8"/>
    </g>
  }
}

// A line that widens as it falls, until it reaches from one pointer to the other.
view Cut(y: F64, presses: Int) {
  live reach = max(14.0, 110.0 - (landing_y - y) * 0.7)

  <g class="cut" transform="translate(0 {y})">
    <path d="M {-@reach} 0 H {@reach}"/>
    if presses > 1 { <text x={-@reach - 26.0} y="8">"×{presses}"</text> }
  </g>
}

// Where a pip is, given how many beats it has to wait at the throat. A falling pip's wait is
// negative.
fn bead_position(wait: F64) -> (F64, F64) {
  if wait < 0.0 {
    fallen = -wait / F64(beats_to_fall)
    return (0.0, blend(throat_y, landing_y, fallen * blend(0.3, 1.0, fallen)))
  }

  place = wait.floor().to_int_clamped(0, pip_total)
  (ahead, behind) = (resting_place(place), resting_place(place + 1))
  part = wait - F64(place)
  (blend(ahead.0, behind.0, part), blend(ahead.1, behind.1, part))
}

// 21 pips make a triangle of six rows, and they queue along it like a snake.
fn resting_place(place: Int) -> (F64, F64) {
  var row = 0, along = place
  while along > row {
    row += 1
    along -= row
  }

  x = (F64(along) - F64(row) / 2.0) * bead_spacing
  (if row % 2 == 0 { x } else { -x }, throat_y - F64(row) * row_height)
}

fn blend(from: F64, to: F64, part: F64) -> F64 { from + (to - from) * part }

view Cube(pour: Pour, plan: Die?) {
  // A press takes effect at once, and the picture catches up.
  var turns = 0.0
  live goal = F64(pour.face_up)
  live sides = cube.visible_sides(@turns)

  task catch_up {
    run while @turns != @goal

    var last_frame = await Window.next_frame()
    while (@goal - @turns).abs() > 0.003 {
      now = await Window.next_frame()
      @turns = blend(@goal, @turns, ((last_frame - now) / 55.0).exp())
      last_frame = now
    }

    @turns = @goal
  }

  // A smaller cube with a thick, round outline looks like a cube with rounded edges.
  for side in @sides { <polygon class="outline" points={side.corners(0.76)}/> }
  for side in @sides { <polygon class="body" points={side.corners(0.76)}/> }
  for side in @sides {
    <g class="side" class.up={side.face == pour.face_up} transform={side.transform()}>
      <rect x="-0.86" y="-0.86" width="1.72" height="1.72" rx="0.34" style.--light={side.light()}/>
      <Dots pips={pour.faces[side.face]} planned={plan.map(die => die.faces[side.face]) else 0}/>
    </g>
  }
}
