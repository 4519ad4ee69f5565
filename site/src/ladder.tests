import ./die { Pips }
import ./model { lead }

test "a whole game grows one true circle, and its history brings it back" (seed: u16) {
  set_time_limit(120s)
  var rng = random.new(seed)
  var history = random_rivals(seed)
  var standing = replay(history)
  while standing is :playing(challenge) {
    expect challenge.answers == model.answers(challenge.chain.map(piece => piece.die))
    die = challenge.answers[rng.below(challenge.answers.size)]
    circle = challenge.close_with(die) else panic("an answer has to close the circle")
    history.push(die)
    expect history_of(circle) == history
    for at, piece in circle.pieces {
      expect lead(piece.die, circle.pieces[(at + 1) % history.size].die) > 0
    }

    standing = standing_after(circle)
    if standing is :playing(next) {
      expect next.chain.map(piece => piece.die)
        == model.opened(circle.pieces.map(piece => piece.die))
    }
  }

  expect history.size == 12
  expect replay(history) == standing
}

expect List.filled_by(10, step => answers_wanted(3 + step)) == [40, 36, 30, 24, 18, 13, 9, 6, 4, 1]

// After these two dice in the first game: how many dice fit at each place, and at the chosen one.
fn counts_after(third: [Pips; 6], fourth: [Pips; 6]) -> (List<Int>, Int) {
  :playing(challenge) = replay(first_rivals + [Die { faces: third }]) else panic("it goes on")
  circle = challenge.close_with(Die { faces: fourth }) else panic("it closes")
  :playing(next) = standing_after(circle) else panic("it goes on")
  (circle.openings().map(opening => Int(opening.answers.size)), next.answers.size)
}

test "a circle is opened nearest to the target of 30, even where the most dice fit" {
  expect counts_after([0, 2, 3, 3, 5, 8], [2, 2, 2, 5, 5, 5]) == ([8, 50, 5, 5], 50)
}

test "a tie goes to the first place after the newest die, whether it's over the target or under" {
  expect counts_after([1, 3, 4, 4, 4, 5], [2, 2, 3, 3, 4, 7]) == ([10, 33, 11, 27], 33)
  expect counts_after([1, 3, 4, 4, 4, 5], [2, 3, 3, 4, 4, 5]) == ([27, 33, 11, 2], 27)
}

test "one game's counts follow the targets down" {
  var history = copy first_rivals, counts = List<Int>()
  while replay(history) is :playing(challenge) {
    counts.push(challenge.answers.size)
    history.push(challenge.answers[challenge.answers.size - 1])
  }

  expect counts == [46, 33, 28, 23, 21, 15, 8, 5, 4, 3]
}

test "a damaged history is followed as far as it's sound" {
  start = replay(first_rivals)
  expect replay([]) == start
  expect replay(first_rivals.reversed()) == start

  sound = first_rivals + [Die { faces: [3, 3, 3, 4, 4, 4] }]
  expect replay(sound) != start
  expect replay(sound + [Die { faces: [0, 0, 0, 0, 0, 21] }]) == replay(sound)
}
