// How strong a circle is.
import ./piece { Piece }

// The sum of the margins, all the way round.
pub fn strength(pieces: [Piece]) -> Int {
  claim result == range_list(0, pieces.size).sum(seat => margin_at(pieces, seat))

  var total = 0
  for seat in 0..pieces.size { total += margin_at(pieces, seat) }
  total
}

// The link from this seat to the next.
fn margin_at(pieces: [Piece], seat: Int) -> Int {
  require 0 <= seat < pieces.size

  pieces[seat].die.margin_over(pieces[seat_after(seat, pieces.size)].die)
}

pub fn seat_after(seat: Int, count: Int) -> Int {
  if seat == count - 1 { 0 } else { seat + 1 }
}
