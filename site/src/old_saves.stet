// The game once saved only its dice, and found their places by playing them again. This is a copy
// of the rule for openings as it was then. It must stay as it is, even if ladder.stet's rule
// changes.
import ./circle { Challenge, Circle }
import ./die { Die }
import ./ladder { challenge_between }
import ./piece { Color }

// For a circle that's to grow to 4 dice, to 5, and so on.
const targets = [36, 30, 24, 18, 13, 9, 6, 4, 1]

// The order of these dice around their circle, as far as the first one that breaks a rule.
pub fn order_of(history: [Die]) -> List<Color> {
  var challenge = challenge_between(history) else return []
  var order = List<Color>()
  for die in history[2..] {
    circle = challenge.close_with(die) else break
    order = circle.pieces.map(piece => piece.color)
    challenge = opened(circle) else break
  }

  order
}

fn opened(circle: Circle) -> Challenge? {
  pieces = circle.pieces
  chains = List.filled_by(pieces.size, seat => pieces[seat..] + pieces[..seat])
  openings = chains.filter_map(chain => Challenge.of(chain))
  openings.min_by(opening => (opening.answers.size - targets[pieces.size - 3]).abs())
}
