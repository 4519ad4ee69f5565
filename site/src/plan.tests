import random
import ./catalog { catalog }
import ./die { ordinary }
import ./ladder
import ./model
import ./sample_games { finished_circle }

fn check_hints(challenge: Challenge, goals: [Die]) {
  fewest_moves = model.moves_to(goals)
  for start in catalog.dice {
    var plan = start
    plan.faces.swap(0, 4)
    expect pips_from_answer(challenge, plan) == fewest_moves[start]
    for _ in 0..pips_from_answer(challenge, start) {
      expect challenge.close_with(plan) is none
      plan = after_move(plan, hint(challenge, plan) else panic("the hints ran out"))
    }

    expect challenge.close_with(plan) is not none
    expect hint(challenge, plan) is none
  }
}

test "from any die, in each challenge of a game, the hints take the moves promised, and no way is shorter" {
  set_time_limit(120s)
  game = each(0..6)
  rivals = if game == 0 { ladder.first_rivals } else { ladder.random_rivals(game, []) }
  var rng = random.new(game), standing = ladder.first_standing(rivals)
  while standing is :playing(challenge) {
    check_hints(challenge, model.answers(challenge.pieces().map(piece => piece.die)))
    die = challenge.answers[rng.below(challenge.answers.size)]
    standing = ladder.standing_after(challenge.close_with(die) else panic("an answer closes it"))
  }
}

test "when a die is poured again, the hints aim at the dice that meet all four conditions" {
  set_time_limit(120s)
  circle = finished_circle()
  for seat, piece in circle.pieces {
    challenge = Challenge.again(circle, piece.color) else continue
    check_hints(challenge, model.stronger_dice(circle.pieces.map(other => other.die), seat))
  }
}

expect after_move(ordinary, Move { from: 0, to: 4 }).faces == [0, 2, 3, 4, 6, 6]
expect after_move(ordinary, Move { from: 2, to: 2 }) == ordinary
expect pips_between(ordinary, Die { faces: [5, 5, 5, 2, 2, 2] }) == 2

test "the cues mark the last pip of each face but the sixth, and shift after a slip" {
  var pour = Pour()
  expect cues(ordinary, pour) == [0, 2, 5, 9, 14]
  pour.land_pip()
  pour.land_pip()
  pour.turn()
  expect cues(ordinary, pour) == [3, 6, 10, 15]
}

expect cues(Die { faces: [0, 7, 0, 14, 0, 0] }, Pour()) == [-1, 6, 6]

test "pressing on the cues pours any die, wherever its blanks and its largest face are" {
  for die in catalog.dice {
    for face in 0..face_count {
      var plan = die
      plan.faces.swap(face, 5)
      var pour = Pour()
      while pour.pips_left > 0 {
        if cues(plan, pour).has(pour.pips_landed() - 1) { pour.turn() } else { pour.land_pip() }
      }

      expect pour.finished_die() == plan
    }
  }
}
