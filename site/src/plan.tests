import ./catalog { catalog }
import ./die { ordinary }
import ./ladder

test "from any die, the hints reach one that works in just the number of moves promised" {
  :playing(challenge) =
    ladder.first_standing(ladder.first_rivals) else panic("a game begins with a challenge")
  for start in catalog.dice {
    var plan = start
    plan.faces.swap(0, 4)
    for _ in 0..pips_from_answer(challenge, start) {
      expect challenge.close_with(plan) is none
      plan = after_move(plan, hint(challenge, plan) else panic("the hints ran out"))
    }

    expect challenge.close_with(plan) is not none
    expect hint(challenge, plan) is none
  }
}

expect after_move(ordinary, Move { from: 0, to: 4 }).faces == [0, 2, 3, 4, 6, 6]
expect after_move(ordinary, Move { from: 2, to: 2 }) == ordinary
expect pips_between(ordinary, Die { faces: [5, 5, 5, 2, 2, 2] }) == 2

test "the cues mark the last pip of each face but the sixth, and shift after a slip" {
  var pour = Pour()
  expect cues(ordinary, pour) == [0, 2, 5, 9, 14]
  pour.land_pip()
  pour.land_pip()
  pour.turn()
  expect cues(ordinary, pour) == [3, 6, 10, 15]
}

expect cues(Die { faces: [0, 7, 0, 14, 0, 0] }, Pour()) == [-1, 6, 6]
