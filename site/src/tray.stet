// The six faces in a row. They show the pour, or before it the plan, whose pips can be moved.
import ./die { Die }
import ./faces { FaceTile }
import ./game
import ./sketch

pub view Tray() {
  if game.phase == :ready and sketch.planned is some(plan) {
    <PlannedFaces plan={plan}/>
  } else {
    <PouredFaces/>
  }
}

view PlannedFaces(plan: Die) {
  <ol class="tray" aria-label="Your plan">
    for face, pips in plan.faces key face {
      <li class.lit={sketch.lifted == face or sketch.hinted?.to == face}>
        <button
          class="plain unpoured"
          aria-label="Face {face + 1}, {pips.with_noun("pip", "pips")}"
          aria-pressed={sketch.lifted == face}
          disabled={pips == 0 and sketch.lifted is none}
          on.click={sketch.touch(face)}
        >
          <FaceTile pips={pips}/>
        </button>
        <span>{pips}</span>
      </li>
    }
  </ol>
}

view PouredFaces() {
  live pour = game.stream.pour

  <ol class="tray" aria-label="Pips on each face">
    for face, pips in @pour.faces key face {
      <li class.lit={game.is_pouring and face == @pour.face_up}>
        <div class.unpoured={face >= game.faces_on_show.size}>
          <FaceTile pips={pips} planned={sketch.pips_on(face)}/>
        </div>
        <span>
          if sketch.planned is none { {pips} } else { "{pips} of {sketch.pips_on(face)}" }
        </span>
      </li>
    }
  </ol>
}
