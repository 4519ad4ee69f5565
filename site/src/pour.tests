// Each "o" is a pip that lands, and each "|" is a press.
fn poured(steps: Str) -> Pour {
  var pour = Pour()
  for step in steps.bytes {
    if step == '|' { pour.turn() } else { pour.land_pip() }
  }

  pour
}

test "each press turns up a new face" {
  pour = poured("oo|ooooo||o")
  expect pour.faces_so_far() == [2, 5, 0, 1]
  expect pour.pips_left == 13 and pour.finished_die() is none
}

test "the sixth face gets whatever remains, however often the player presses" {
  expect poured("o|o|o|o|o|oooo|oooo||oooooooo").finished_die()
    == Die { faces: [1, 1, 1, 1, 1, 16] }
}

test "the faces that the pips never reached are blank" {
  pour = poured("oooooooooo|ooooooooooo|")
  expect pour.faces_so_far() == [10, 11, 0, 0, 0, 0]
  expect pour.face_up == 1
}
