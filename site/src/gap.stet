// Widening a circle by one die, and what that die has to do.
import ./catalog { catalog }
import ./circle { all_differ, full_circle }
import ./die { Die, twins_fare_alike }
import ./piece { Color, Piece }

// The empty seat between the two ends of a chain, which one more die would close into a circle.
pub type Gap { pub readonly chain: List<Piece> }
  claim 2 <= @chain.size < full_circle and is_chain(@chain) and all_differ(@chain)

pub fn Gap.of(chain: [Piece]) -> Gap? {
  claim (result is not none)
    == (2 <= chain.size < full_circle and is_chain(chain) and all_differ(chain))
  claim if result is some(gap) { gap.chain == chain }

  if not (2 <= chain.size < full_circle and is_chain(chain) and all_differ(chain)) { return none }
  Gap { chain }
}

pub fn Gap.new_color(self) -> Color { Color.all[@chain.size] }

pub fn Gap.to_beat(self) -> Piece { @chain[0] }

pub fn Gap.to_lose_to(self) -> Piece { @chain[@chain.size - 1] }

pub fn Gap.pieces_with(self, die: Die) -> List<Piece> {
  @chain + [Piece { color: @new_color(), die }]
}

pub fn Gap.answers(self) -> List<Die> {
  claim every answer in result { closes(@chain, answer) }
  claim every die: Die {
    if closes(@chain, die) { result.has(die.sorted()) }
  }

  prove every die: Die {
    if closes(@chain, die) {
      catalog.dice.has(die.sorted()) and closes(@chain, die.sorted())
    }
  } by {
    catalog_has_answer(@chain, die)
  }

  catalog.dice.filter(die => closes(@chain, die))
}

pub fn is_chain(pieces: [Piece]) -> Bool {
  claim result == every at in 1..pieces.size { pieces[at - 1].die.beats(pieces[at].die) }

  for at in 1..pieces.size {
    if not pieces[at - 1].die.beats(pieces[at].die) { return false }
  }

  true
}

pub fn closes(chain: [Piece], die: Die) -> Bool {
  require chain.size > 0

  die.beats(chain[0].die)
    and chain[chain.size - 1].die.beats(die)
    and not chain.any(piece => piece.die.is_twin_of(die))
}

// A search of the catalog misses no answer.
proof fn catalog_has_answer(chain: [Piece], die: Die) {
  require chain.size > 0 and closes(chain, die)
  claim catalog.dice.has(die.sorted()) and closes(chain, die.sorted())

  twins_fare_alike(die, die.sorted(), chain[0].die)
  twins_fare_alike(die, die.sorted(), chain[chain.size - 1].die)
}
