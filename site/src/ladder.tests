import ./die { Pips }
import ./model { lead }
import ./progress { Progress }

test "a whole game grows one true circle, and its save brings it back at every size" (seed: u16) {
  set_time_limit(120s)
  var rng = random.new(seed)
  var history = random_rivals(seed, [])
  var standing = first_standing(history), saved = Progress { history }
  while standing is :playing(challenge) {
    expect saved.standing() == standing
    expect challenge.answers == model.answers(challenge.pieces().map(piece => piece.die))
    die = challenge.answers[rng.below(challenge.answers.size)]
    circle = challenge.close_with(die) else panic("an answer has to close the circle")
    history.push(die)
    saved.keep(circle)
    expect saved.history == history
    for at, piece in circle.pieces {
      expect lead(piece.die, circle.pieces[(at + 1) % history.size].die) > 0
    }

    expect strength(circle.pieces) == model.strength(circle.pieces.map(piece => piece.die))
    standing = standing_after(circle)
    if standing is :playing(next) {
      expect next.pieces().map(piece => piece.die)
        == model.opened(circle.pieces.map(piece => piece.die))
    }
  }

  expect history.size == 12
  expect saved.standing() == standing
}

expect List.filled_by(10, step => answers_wanted(3 + step)) == [40, 36, 30, 24, 18, 13, 9, 6, 4, 1]

fn closed(standing: Standing, die: Die) -> Circle {
  :playing(challenge) = standing else panic("it goes on")
  challenge.close_with(die) else panic("it closes")
}

// After these two dice in the first game: how many dice fit at each place, and at the chosen one.
fn counts_after(third: [Pips; 6], fourth: [Pips; 6]) -> (List<Int>, Int) {
  first_circle = closed(first_standing(first_rivals), Die { faces: third })
  circle = closed(standing_after(first_circle), Die { faces: fourth })
  :playing(next) = standing_after(circle) else panic("it goes on")
  (circle.openings().map(opening => Int(opening.answers.size)), next.answers.size)
}

test "a circle is opened nearest to the target of 30, even where the most dice fit" {
  expect counts_after([0, 2, 3, 3, 5, 8], [2, 2, 2, 5, 5, 5]) == ([8, 50, 5, 5], 50)
}

test "a tie goes to the first place after the newest die, whether it's over the target or under" {
  expect counts_after([1, 3, 4, 4, 4, 5], [2, 2, 3, 3, 4, 7]) == ([10, 33, 11, 27], 33)
  expect counts_after([1, 3, 4, 4, 4, 5], [2, 3, 3, 4, 4, 5]) == ([27, 33, 11, 2], 27)
}

test "one game's counts follow the targets down" {
  var standing = first_standing(first_rivals), counts = List<Int>()
  while standing is :playing(challenge) {
    counts.push(challenge.answers.size)
    standing = standing_after(closed(standing, challenge.answers[challenge.answers.size - 1]))
  }

  expect counts == [46, 33, 28, 23, 21, 15, 8, 5, 4, 3]
}

test "a new game has new rivals, even from the same seed" (seed: u16) {
  last_game = first_standing(random_rivals(seed, []))
  rivals = random_rivals(seed, last_game.pieces())
  expect not is_same_game(last_game.pieces(), first_standing(rivals).pieces())
  expect model.answers(rivals).size >= 40
}

// The poured dice are too wild to be drawn, so the seed picks from the same dice as before.
test "a new game isn't dealt the last one's rivals, though they were poured again" (seed: u16) {
  dealt = random_rivals(seed, [])
  last_game = [
    Piece { color: :ruby, die: Die { faces: [2, 2, 2, 2, 2, 11] }, dealt_as: dealt[0] },
    Piece { color: :sky, die: Die { faces: [1, 1, 1, 1, 1, 16] }, dealt_as: dealt[1] },
  ]

  expect is_same_game(last_game, first_standing(dealt).pieces())
  expect not random_rivals(seed, last_game).any(rival => dealt.has(rival))
}
