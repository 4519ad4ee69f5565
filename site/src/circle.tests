import ./die { ordinary }

const ruby = Piece { color: :ruby, die: Die { faces: [2, 2, 2, 3, 6, 6] } }
const sky = Piece { color: :sky, die: Die { faces: [1, 1, 4, 5, 5, 5] } }
const steady = Die { faces: [3, 4, 3, 4, 3, 4] }

fn first_challenge() -> Challenge { Challenge.of([ruby, sky]) else panic("it has answers") }

test "a die has to beat one rival and lose to the other" {
  challenge = first_challenge()
  expect challenge.answers.size == 46
  expect challenge.close_with(steady)?.pieces == [ruby, sky, Piece { color: :honey, die: steady }]

  // An ordinary die is even with both.
  expect challenge.close_with(ordinary) is none
}

test "no challenge is set that can't be met" {
  // No die loses to this one.
  hopeless = Piece { color: :sky, die: Die { faces: [0, 0, 0, 0, 0, 21] } }
  expect ruby.die.beats(hopeless.die)
  expect Challenge.of([ruby, hopeless]) is none
}

expect Challenge.of([sky, ruby]) is none
expect Challenge.of([ruby]) is none

test "a circle opens between any two neighbors, and keeps its order" {
  circle = first_challenge().close_with(steady) else panic("it closes")
  names = circle.openings().map(opening => opening.pieces().map(piece => piece.name()).join(" "))
  expect names == ["Ruby Sky Honey", "Sky Honey Ruby", "Honey Ruby Sky"]
}

// 37 dice beat Ruby and lose to Lilac, and Honey is one of them.
fn long_chain() -> List<Piece> {
  [
    ruby,
    sky,
    Piece { color: :honey, die: steady },
    Piece { color: :mint, die: Die { faces: [3, 3, 3, 3, 3, 6] } },
    Piece { color: :lilac, die: Die { faces: [1, 2, 3, 5, 5, 5] } },
  ]
}

test "the twin of a die in the chain doesn't close it" {
  challenge = Challenge.of(long_chain()) else panic("it has answers")
  expect steady.beats(challenge.to_beat().die) and challenge.to_lose_to().die.beats(steady)
  expect challenge.answers.size == 36
  expect challenge.close_with(steady.sorted()) is none
}

test "no challenge has a die twice, even in another color and order" {
  chain = long_chain()
  expect Challenge.of(chain + [Piece { color: :ember, die: Die { faces: [2, 3, 4, 4, 4, 4] } }])
    is not none
  expect Challenge.of(chain + [Piece { color: :ember, die: steady.sorted() }]) is none
}

test "no challenge has a color twice, or the one that its new die will get" {
  var chain = long_chain()
  chain[3].color = each(Color.ruby, Color.ember)
  expect Challenge.of(chain) is none
}
