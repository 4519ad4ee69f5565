// The course of a game: which rivals it begins with, and where each circle is opened next.
import random
import ./catalog { catalog }
import ./circle { Challenge, Circle, full_circle, opens_wherever_there_is_room }
import ./die { Die }
import ./piece { Piece }
import ./repour { Repour }
import ./strength { strength }

pub type Standing = playing(Challenge) | finished(Circle)

pub fn Standing.pieces(self) -> [Piece] {
  match self {
    :playing(challenge) => challenge.pieces()
    :finished(circle) => circle.pieces
  }
}

pub fn Standing.repour(self) -> Repour? {
  if self is :playing(challenge) and challenge.aim is :strengthen(repour) { repour } else { none }
}

// A game is known by the two dice that it was dealt, since a new game never repeats them. They may
// have been poured again since.
pub fn is_same_game(earlier: [Piece], later: [Piece]) -> Bool {
  claim result == every piece in earlier {
    if piece.color is :ruby | :sky {
      any other in later {
        other.color == piece.color
          and (other.dealt_as else other.die) == (piece.dealt_as else piece.die)
      }
    }
  }

  earlier.all(
    piece => not piece.color.is_dealt()
      or later.any(other => other.color == piece.color and other.dealt_die() == piece.dealt_die())
  )
}

// Of two circles of one game, the longer is ahead, or the stronger if both are finished.
pub fn is_ahead_of(mine: [Piece], theirs: [Piece]) -> Bool {
  claim result
    == (mine.size > theirs.size
      or (mine.size == 12 and theirs.size == 12 and strength(mine) > strength(theirs)))

  if mine.size == full_circle and theirs.size == full_circle {
    strength(mine) > strength(theirs)
  } else {
    mine.size > theirs.size
  }
}

// A beginner who presses at an even pace has a good chance against these two.
pub const first_rivals: List<Die> = [
  Die { faces: [2, 2, 2, 3, 6, 6] },
  Die { faces: [1, 1, 4, 5, 5, 5] },
]

// How many dice should be able to close a circle of each size. It's a target, which a challenge
// may miss on either side, so the count can rise from one challenge to the next.
table answers_wanted(circle_size: Int) -> Int {
  3    => 40
  4    => 36
  5    => 30
  6    => 24
  7    => 18
  8    => 13
  9    => 9
  10   => 6
  11   => 4
  else => 1
}

// The rivals for a later game. Neither has a face of more than nine pips, so they're easy to read.
pub fn random_rivals(seed: Int, last_game: [Piece]) -> List<Die> {
  var rng = random.new(seed)
  unused =
    catalog.dice.filter(die => last_game.all(piece => piece.die != die and piece.dealt_as != die))
  tame = unused.filter(die => die.faces.all(pips => pips <= 9))
  loop {
    rivals = rng.sample(tame, 2)
    challenge = challenge_between(rivals) else continue
    if challenge.answers.size >= answers_wanted(3) { return rivals }
  }
}

pub fn first_standing(rivals: [Die]) -> Standing {
  :playing(challenge_between(rivals) else panic("these rivals make no challenge"))
}

pub fn challenge_between(rivals: [Die]) -> Challenge? {
  [first, second, ..] = rivals else return none
  Challenge.of([Piece { color: :ruby, die: first }, Piece { color: :sky, die: second }])
}

// How far the number of dice that would meet a challenge is from the number that's wanted.
fn distance_from_target(challenge: Challenge) -> Int {
  spec target = answers_wanted(challenge.pieces().size + 1)
  claim result == max(challenge.answers.size - target, target - challenge.answers.size)

  (challenge.answers.size - answers_wanted(challenge.circle_size())).abs()
}

pub fn standing_after(circle: Circle) -> Standing {
  spec openings = circle.openings()

  // It's opened where the count of answers is nearest to the target, and a tie goes to the first.
  claim if result is :playing(challenge) {
    any at, chosen in openings {
      chosen == challenge
        and every other in openings { distance_from_target(chosen) <= distance_from_target(other) }
        and every earlier in openings[..at] {
          distance_from_target(chosen) < distance_from_target(earlier)
        }
    }
  }

  // The next challenge holds every die of the circle, in the same order around it.
  claim if result is :playing(challenge) {
    any seat in 0..circle.pieces.size {
      challenge.pieces() == circle.pieces[seat..] + circle.pieces[..seat]
    }
  }

  claim if result is :finished(last) { last == circle and openings.is_empty() }
  claim if circle.pieces.size == 12 { result is :finished(_) }

  match circle.openings().min_by(distance_from_target) {
    some(challenge) => :playing(challenge)
    none => :finished(circle)
  }
}

// No game ends short of twelve dice while there's room for another. room.tests shows that there
// always is.
pub proof fn game_goes_on(circle: Circle, die: Die, seat: Int) {
  require circle.pieces.size < 12 and circle.has_room_for(die, seat)
  claim standing_after(circle) is :playing(_)

  opens_wherever_there_is_room(circle, die, seat)
}
