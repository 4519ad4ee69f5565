// The plan that the player is sketching, if there is one. A plan still has to be poured.
import ./circle { Challenge }
import ./die { Die, Face, Pips }
import ./plan { Move, after_move, hint }

pub var planned: Die? = none

// The face that a pip has been picked up from. The pip stays in the plan until it's put down.
pub var lifted: Face? = none
pub var hinted: Move? = none

pub fn pips_on(face: Face) -> Pips { @planned.map(die => die.faces[face]) else 0 }

pub fn begin(start: Die) {
  if @planned is none { @planned = start }
}

pub fn clear() {
  @planned = none
  let_go()
}

pub fn let_go() {
  @lifted = none
  @hinted = none
}

pub fn touch(face: Face) {
  die = @planned else return
  if @lifted is some(from) {
    @planned = after_move(die, Move { from, to: face })
    let_go()
  } else if die.faces[face] > 0 {
    let_go()
    @lifted = face
  }
}

pub fn follow_hint(challenge: Challenge) {
  die = @planned else return
  @lifted = none
  @hinted = hint(challenge, die)
  if @hinted is some(move) { @planned = after_move(die, move) }
}
