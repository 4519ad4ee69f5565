// What the player lost when this tab took up another's save, or couldn't read its own.
import ./ladder { is_same_game }
import ./piece { Piece }

pub type Loss = to_another_tab(Taken) | unreadable_save
pub data Taken { oldest: Piece, is_another_game: Bool }

// Ruby and Sky don't count until they've been poured again.
pub spec fn is_gone(piece: Piece, before: [Piece], after: [Piece]) -> Bool {
  stays = any other in after {
    other.color == piece.color and is_permutation(other.die.faces, piece.die.faces)
  }

  is_as_dealt = piece.color is :ruby | :sky and piece.dealt_as is none
  not is_as_dealt and not (stays and is_same_game(before, after))
}

pub fn loss_between(before: [Piece], after: [Piece]) -> Taken? {
  claim (result is not none) == any piece in before { is_gone(piece, before, after) }
  claim if result is some(loss) {
    before.has(loss.oldest)
      and is_gone(loss.oldest, before, after)
      and loss.is_another_game == not is_same_game(before, after)
      and every piece in before {
        if is_gone(piece, before, after) { Int(loss.oldest.color) <= Int(piece.color) }
      }
  }

  is_another_game = not is_same_game(before, after)
  gone =
    before.filter(piece => piece.was_poured() and (is_another_game or not has_twin(after, piece)))
  Taken { oldest: try gone.min_by(piece => Int(piece.color)), is_another_game }
}

fn has_twin(pieces: [Piece], piece: Piece) -> Bool {
  pieces.any(other => other.color == piece.color and other.die.is_twin_of(piece.die))
}
