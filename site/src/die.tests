import json

const fours = Die { faces: [1, 4, 4, 4, 4, 4] }
const threes = Die { faces: [3, 3, 3, 3, 3, 6] }
const split = Die { faces: [2, 2, 2, 5, 5, 5] }

test "three well-known dice beat one another in a circle" {
  expect tally(fours.faces, threes) == Tally { wins: 25, losses: 11 }
  expect tally(threes.faces, split) == Tally { wins: 21, losses: 15 }
  expect tally(split.faces, fours) == Tally { wins: 21, losses: 15 }
  expect fours.beats(threes) and threes.beats(split) and split.beats(fours)
}

test "ties favor neither die, so fewer than half the pairings can be enough" {
  steady = Die { faces: [3, 3, 3, 4, 4, 4] }
  expect tally(steady.faces, threes) == Tally { wins: 15, ties: 15, losses: 6 }
  expect steady.beats(threes)
}

test "neither of two even dice wins" {
  expect tally(ordinary.faces, split) == Tally { wins: 15, ties: 6, losses: 15 }
  expect not ordinary.beats(split) and not split.beats(ordinary)
}

expect tally([4, 0], ordinary) == Tally { wins: 3, ties: 1, losses: 8 }
expect Die { faces: [5, 2, 5, 2, 5, 2] }.is_twin_of(split) and not fours.is_twin_of(split)

test "a saved die needs six faces and 21 pips" {
  expect json.try_decode<Die>(`{"faces":[1,2,3,4,5,6]}`) == ordinary
  expect json.try_decode<Die>(`{"faces":[1,2,3,4,5,7]}`) is none
  expect json.try_decode<Die>(`{"faces":[3,3,4,5,6]}`) is none
  expect json.try_decode<Die>(`{"faces":[-1,4,3,4,5,6]}`) is none
}
