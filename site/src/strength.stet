// How strong a circle is.
import ./die { twins_fare_alike }
import ./piece { Piece }

// The sum of the margins, all the way round.
pub fn strength(pieces: [Piece]) -> Int {
  claim result == range_list(0, pieces.size).sum(seat => margin_at(pieces, seat))

  var total = 0
  for seat in 0..pieces.size { total += margin_at(pieces, seat) }
  total
}

// The link from this seat to the next.
fn margin_at(pieces: [Piece], seat: Int) -> Int {
  require 0 <= seat < pieces.size
  claim result == pieces[seat].die.margin_over(pieces[(seat + 1) % pieces.size].die)

  pieces[seat].die.margin_over(pieces[seat_after(seat, pieces.size)].die)
}

pub fn seat_after(seat: Int, count: Int) -> Int {
  require 0 <= seat < count
  claim result == (seat + 1) % count

  if seat == count - 1 { 0 } else { seat + 1 }
}

pub proof fn twins_are_as_strong(pieces: [Piece], twins: [Piece]) {
  require twins.size == pieces.size
  require every seat in 0..pieces.size {
    is_permutation(pieces[seat].die.faces, twins[seat].die.faces)
  }

  claim strength(pieces) == strength(twins)

  prove every seat in 0..pieces.size { margin_at(pieces, seat) == margin_at(twins, seat) } by {
    next = seat_after(seat, pieces.size)
    twins_fare_alike(pieces[seat].die, twins[seat].die, pieces[next].die)
    twins_fare_alike(pieces[next].die, twins[next].die, twins[seat].die)
  }
}
