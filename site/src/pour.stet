// A die while it's being poured. This knows nothing of time: stream.stet says when a pip lands.
import ./die { Die, Face, Pips, face_count, pip_total }

const last_face = face_count - 1

pub type Pour {
  pub readonly faces: [Pips; face_count],
  pub readonly face_up: Face,
  pub readonly pips_left: Pips,
}
  // No pip is ever spilled or made up.
  claim @faces.sum() + @pips_left == pip_total
  claim every later in @face_up + 1..face_count { @faces[later] == 0 }

pub fn Pour.new() -> Pour {
  Pour { faces: [0; face_count], face_up: 0, pips_left: pip_total }
}

pub fn Pour.pips_landed(self) -> Pips { pip_total - @pips_left }

pub fn Pour.can_turn(self) -> Bool { @face_up < last_face and @pips_left > 0 }

// Turns up the next face. Nothing follows the sixth, which therefore gets whatever remains.
pub fn Pour.turn(edit self) {
  claim @faces == old @faces
  claim @face_up
    == if old @face_up < 5 and @pips_left > 0 { old @face_up + 1 } else { old @face_up }

  if @can_turn() { @face_up += 1 }
}

pub fn Pour.land_pip(edit self) {
  require @pips_left > 0
  claim @face_up == old @face_up
  claim every face in 0..face_count {
    @faces[face] == (old @faces)[face] + (if face == @face_up { 1 } else { 0 })
  }

  @faces[@face_up] += 1
  @pips_left -= 1
}

// The faces that have been under the funnel. Once that's empty, the rest count too, as blanks.
pub fn Pour.faces_so_far(self) -> [Pips] {
  if @pips_left == 0 { @faces[..] } else { @faces[..=@face_up] }
}

pub fn Pour.finished_die(self) -> Die? {
  claim (result is none) == (@pips_left > 0)
  claim if result is some(finished) { finished.faces == @faces }

  if @pips_left > 0 { return none }
  Die { faces: @faces }
}
