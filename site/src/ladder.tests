// This counts the pairings afresh, so as to share nothing with die.stet.
fn lead(first: Die, second: Die) -> Int {
  var total = 0
  for a in first.faces {
    for b in second.faces { total += (Int(a) - b).clamp(-1, 1) }
  }

  total
}

test "a whole game grows one true circle, and its history brings it back" (seed: u16) {
  set_time_limit(120s)
  var rng = random.new(seed)
  var history = random_rivals(seed)
  var standing = replay(history)
  while standing is :playing(challenge) {
    die = challenge.answers[rng.below(challenge.answers.size)]
    circle = challenge.close_with(die) else panic("an answer has to close the circle")
    history.push(die)
    expect history_of(circle) == history
    for at, piece in circle.pieces {
      expect lead(piece.die, circle.pieces[(at + 1) % history.size].die) > 0
    }

    standing = standing_after(circle)
  }

  expect history.size == 12
  expect replay(history) == standing
}

test "a longer circle is opened where fewer dice fit" {
  var history = copy first_rivals, counts = List<Int>()
  while replay(history) is :playing(challenge) {
    counts.push(challenge.answers.size)
    history.push(challenge.answers[challenge.answers.size - 1])
  }

  expect counts == [46, 33, 28, 23, 21, 15, 8, 5, 4, 3]
}

test "a damaged history is followed as far as it's sound" {
  start = replay(first_rivals)
  expect replay([]) == start
  expect replay(first_rivals.reversed()) == start

  sound = first_rivals + [Die { faces: [3, 3, 3, 4, 4, 4] }]
  expect replay(sound) != start
  expect replay(sound + [Die { faces: [0, 0, 0, 0, 0, 21] }]) == replay(sound)
}
