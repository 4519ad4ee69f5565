import ./die { Die }
import ./ladder { first_rivals }

const dealt_ruby = Piece { color: :ruby, die: first_rivals[0] }
const dealt_sky = Piece { color: :sky, die: first_rivals[1] }

const new_ruby = Piece {
  color: :ruby,
  die: Die { faces: [1, 2, 2, 2, 7, 7] },
  dealt_as: first_rivals[0],
}

const new_sky = Piece {
  color: :sky,
  die: Die { faces: [0, 1, 2, 6, 6, 6] },
  dealt_as: first_rivals[1],
}

test "Ruby or Sky is a loss only if it had been poured" {
  expect loss_between([dealt_ruby, dealt_sky], [new_ruby, new_sky]) is none
  expect loss_between([new_sky, new_ruby], [dealt_sky, dealt_ruby])
    == Taken { oldest: new_ruby, is_another_game: false }
  expect loss_between([dealt_ruby, new_sky], [new_ruby, dealt_sky])
    == Taken { oldest: new_sky, is_another_game: false }
}

test "a Ruby that was poured back to its dealt faces is still a poured die" {
  poured_back = Piece { ..dealt_ruby, dealt_as: dealt_ruby.die }
  expect loss_between([poured_back, dealt_sky], [new_ruby, dealt_sky])?.oldest == poured_back
  expect loss_between([poured_back, dealt_sky], [dealt_ruby, dealt_sky]) is none
}
