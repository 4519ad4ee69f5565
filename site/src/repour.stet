// Pouring one die of a finished circle again, and what the new die has to do.
import ./catalog { catalog }
import ./circle { Circle, full_circle }
import ./die { Die, twins_fare_alike }
import ./piece { Color, Piece }
import ./strength { seat_after, strength, twins_are_as_strong }

pub type Repour { pub readonly circle: Circle, pub readonly seat: Int }
  claim @circle.pieces.size == full_circle and 0 <= @seat < full_circle

pub fn Repour.of(circle: Circle, color: Color) -> Repour? {
  claim (result is none)
    == (circle.pieces.size < 12 or every piece in circle.pieces { piece.color != color })
  claim if result is some(repour) {
    repour.circle == circle
      and every seat, piece in circle.pieces { (piece.color == color) == (seat == repour.seat) }
  }

  if circle.pieces.size < full_circle { return none }
  Repour { circle, seat: try circle.pieces.find_where(piece => piece.color == color) }
}

pub fn Repour.old_piece(self) -> Piece { @circle.pieces[@seat] }

pub fn Repour.to_beat(self) -> Piece { @circle.pieces[seat_after(@seat, full_circle)] }

pub fn Repour.to_lose_to(self) -> Piece {
  @circle.pieces[if @seat == 0 { full_circle - 1 } else { @seat - 1 }]
}

pub fn Repour.strength_to_pass(self) -> Int { strength(@circle.pieces) }

pub fn Repour.pieces_with(self, die: Die) -> List<Piece> {
  var pieces = copy @circle.pieces
  pieces[@seat] = @old_piece().poured_again(die)
  pieces
}

// This is none if the die would break a link, since there'd be no circle.
pub fn Repour.strength_with(self, die: Die) -> Int? {
  if not (die.beats(@to_beat().die) and @to_lose_to().die.beats(die)) { return none }
  strength(@pieces_with(die))
}

pub fn Repour.accepts(self, die: Die) -> Bool {
  claim result == would_work(@circle.pieces, @seat, die)

  @strength_with(die) is some(new_strength)
    and new_strength > @strength_to_pass()
    and not @circle.pieces.any(piece => piece.die.is_twin_of(die))
}

pub fn Repour.answers(self) -> List<Die> {
  claim every answer in result { would_work(@circle.pieces, @seat, answer) }
  claim every die: Die {
    if would_work(@circle.pieces, @seat, die) { result.has(die.sorted()) }
  }

  // A search of the catalog misses no answer.
  prove every die: Die {
    if would_work(@circle.pieces, @seat, die) {
      catalog.dice.has(die.sorted()) and would_work(@circle.pieces, @seat, die.sorted())
    }
  } by {
    twins_work_alike(self, die, die.sorted())
  }

  catalog.dice.filter(die => @accepts(die))
}

// The four conditions, for a die that's to take this seat among twelve.
pub spec fn would_work(pieces: [Piece], seat: Int, die: Die) -> Bool {
  opaque

  require pieces.size == 12 and 0 <= seat < 12

  die.beats(pieces[(seat + 1) % 12].die)
    and pieces[(seat + 11) % 12].die.beats(die)
    and (every piece in pieces { not is_permutation(piece.die.faces, die.faces) })
    and strength(pieces.with_item_at(seat, pieces[seat].poured_again(die))) > strength(pieces)
}

pub proof fn twins_work_alike(repour: Repour, die: Die, twin: Die) {
  require would_work(repour.circle.pieces, repour.seat, die)
    and is_permutation(die.faces, twin.faces)
  claim would_work(repour.circle.pieces, repour.seat, twin)

  twins_fare_alike(die, twin, repour.to_beat().die)
  twins_fare_alike(die, twin, repour.to_lose_to().die)
  twins_are_as_strong(repour.pieces_with(die), repour.pieces_with(twin))
}
