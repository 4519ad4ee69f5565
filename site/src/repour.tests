import random
import ./circle { Challenge }
import ./die { Pips }
import ./ladder
import ./model
import ./progress { Progress }
import ./sample_games { circle_of, finished_circle, poured_again, whole_game }

fn offers(circle: Circle) -> Text {
  challenges = circle.pieces.filter_map(piece => Challenge.again(circle, piece.color))
  challenges.map(offer => "{offer.color_to_pour().title} {offer.answers.size}").join(", ")
}

test "the first game's circle has nine dice that could be stronger" {
  expect offers(finished_circle())
    == "Lilac 7, Ruby 6, Toffee 20, Jade 1, Mint 33, Cobalt 4, Sky 2, Rose 12, Lime 11"
}

test "no die of a shorter circle can be poured again" {
  for size in 3..12 { expect offers(circle_of(whole_game[..size])) == "" }
}

test "a die has to keep both links, be new, and do better than equal" {
  circle = finished_circle()
  mint = Repour.of(circle, :mint) else panic("it was poured")
  cases: List<([Pips; 6], Int?, Bool)> = [
    ([3, 3, 3, 3, 3, 6], 44, true),
    ([0, 0, 3, 3, 5, 10], 32, false),
    ([4, 3, 4, 3, 4, 3], 44, false),
    ([5, 2, 5, 2, 5, 2], 32, false),
    ([1, 2, 3, 4, 5, 6], 30, false),
    // The first loses to both rivals, and the second beats both.
    ([0, 0, 0, 0, 0, 21], none, false),
    ([0, 0, 3, 6, 6, 6], none, false),
  ]

  for (faces, gives, works) in cases {
    expect mint.strength_with(Die { faces }) == gives
    expect (poured_again(circle, :mint, faces) is not none) == works
  }
}

test "one link may weaken, if the other gains more" {
  circle = poured_again(finished_circle(), :lilac, [2, 2, 3, 3, 3, 8]) else panic("it works")
  [_, honey, lilac, ruby, ..] = circle.pieces.map(piece => piece.die) else panic("it has twelve")
  expect honey.margin_over(lilac) == 15 and lilac.margin_over(ruby) == 3
  expect strength(circle.pieces) == 39
}

test "a game can be strengthened until nothing is offered, just as the plain rules say" {
  set_time_limit(120s)
  seed = each(0..24)
  var rng = random.new(seed), standing = ladder.first_standing(ladder.random_rivals(seed, []))
  while standing is :playing(challenge) {
    die = challenge.answers[rng.below(challenge.answers.size)]
    standing = ladder.standing_after(challenge.close_with(die) else panic("an answer closes it"))
  }

  :finished(first) = standing else panic("it has ended")
  var circle = first, saved = Progress {}
  saved.keep(first)
  loop {
    var dice = circle.pieces.map(piece => piece.die), offered = List<(Int, Challenge)>()
    for seat, piece in circle.pieces {
      challenge = Challenge.again(circle, piece.color)
      expect (challenge?.answers else []) == model.stronger_dice(dice, seat)
      if challenge is some(offer) { offered.push((seat, offer)) }
    }

    if offered.is_empty() { break }
    (seat, challenge) = offered[rng.below(offered.size)]
    dice[seat] = challenge.answers[rng.below(challenge.answers.size)]
    dice[seat].faces.swap(0, rng.below(6))
    circle = challenge.close_with(dice[seat]) else panic("an answer works")
    expect circle.pieces.map(piece => piece.die) == dice
    expect circle.pieces.map(piece => piece.color) == first.pieces.map(piece => piece.color)
    saved.keep(circle)
    expect saved.circle() == circle and ladder.is_same_game(first.pieces, circle.pieces)
  }
}
