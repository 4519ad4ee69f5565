// Circles of dice, and the challenges that are made by opening one up.
import ./catalog { catalog }
import ./die { Die, twins_fare_alike }
import ./piece { Color, Piece }
import ./repour { Repour, would_work }
import ./strength { strength }

// The game is won when the circle has as many dice as a clock has hours.
pub const full_circle = 12

// A chain of dice that one more would close into a circle. When a die is poured again, the chain is
// the whole finished circle, and the old die stays in it until a new one works.
pub type Challenge {
  pub readonly chain: List<Piece>,
  pub readonly repour: Repour? = none,
  pub readonly answers: List<Die>,
}
  claim @chain.size >= 2 and is_chain(@chain) and all_differ(@chain)
  claim if @repour is some(repour) {
    @chain == repour.circle.pieces
  } else {
    @chain.size < full_circle
  }
  // A challenge is set only if some die can meet it.
  claim @answers.size > 0 and every answer in @answers { meets(@chain, @repour, answer) }
  // Every die that meets it is among the answers.
  claim every die: Die {
    if meets(@chain, @repour, die) { @answers.has(die.sorted()) }
  }

pub type Circle { pub readonly pieces: List<Piece> }
  claim 3 <= @pieces.size <= full_circle
  claim every at in 1..@pieces.size { @pieces[at - 1].die.beats(@pieces[at].die) }
  claim @pieces[@pieces.size - 1].die.beats(@pieces[0].die)
  claim all_differ(@pieces)
  // The die that closed it comes last.
  claim Int(@pieces[@pieces.size - 1].color) == @pieces.size - 1

fn is_chain(pieces: [Piece]) -> Bool {
  claim result == every at in 1..pieces.size { pieces[at - 1].die.beats(pieces[at].die) }

  for at in 1..pieces.size {
    if not pieces[at - 1].die.beats(pieces[at].die) { return false }
  }

  true
}

// No two are twins or share a color. No color is skipped either, so the next one is always free.
fn all_differ(pieces: [Piece]) -> Bool {
  claim result == every later in 0..pieces.size {
    Int(pieces[later].color) < pieces.size and every earlier in 0..later {
      pieces[earlier].color != pieces[later].color
        and not is_permutation(pieces[earlier].die.faces, pieces[later].die.faces)
    }
  }

  for at, piece in pieces {
    if Int(piece.color) >= pieces.size { return false }
    for earlier in pieces[..at] {
      if earlier.color == piece.color or earlier.die.is_twin_of(piece.die) { return false }
    }
  }

  true
}

proof fn still_differ(pieces: [Piece], seat: Int, die: Die) {
  require all_differ(pieces) and 0 <= seat < pieces.size
  require every piece in pieces { not is_permutation(piece.die.faces, die.faces) }
  claim all_differ(pieces.with_item_at(seat, pieces[seat].poured_again(die)))
}

fn closes(chain: [Piece], die: Die) -> Bool {
  require chain.size > 0

  die.beats(chain[0].die)
    and chain[chain.size - 1].die.beats(die)
    and not chain.any(piece => piece.die.is_twin_of(die))
}

spec fn meets(chain: [Piece], repour: Repour?, die: Die) -> Bool {
  require chain.size > 0

  if repour is some(again) {
    would_work(again.circle.pieces, again.seat, die)
  } else {
    closes(chain, die)
  }
}

// A search of the catalog misses no answer.
proof fn catalog_has_answer(chain: [Piece], die: Die) {
  require chain.size > 0 and closes(chain, die)
  claim catalog.dice.has(die.sorted()) and closes(chain, die.sorted())

  twins_fare_alike(die, die.sorted(), chain[0].die)
  twins_fare_alike(die, die.sorted(), chain[chain.size - 1].die)
}

pub fn Challenge.of(chain: [Piece]) -> Challenge? {
  claim (result is not none)
    == (2 <= chain.size < full_circle
      and is_chain(chain)
      and all_differ(chain)
      and any die: Die { closes(chain, die) })
  claim if result is some(challenge) { challenge.chain == chain and challenge.repour is none }

  if not (2 <= chain.size < full_circle and is_chain(chain) and all_differ(chain)) { return none }
  prove every die: Die {
    if closes(chain, die) {
      catalog.dice.has(die.sorted()) and closes(chain, die.sorted())
    }
  } by {
    catalog_has_answer(chain, die)
  }

  answers = catalog.dice.filter(die => closes(chain, die))
  if answers.is_empty() { return none }
  Challenge { chain, answers }
}

// The challenge of pouring this die again, which is set exactly when some die would work.
pub fn Challenge.again(circle: Circle, color: Color) -> Challenge? {
  claim (result is not none)
    == (circle.pieces.size == 12 and any seat, piece in circle.pieces {
      piece.color == color and any die: Die { would_work(circle.pieces, seat, die) }
    })

  claim if result is some(challenge) {
    challenge.repour is some(repour)
      and repour.circle == circle
      and repour.old_piece().color == color
  }

  repour = try Repour.of(circle, color)
  answers = repour.answers()
  if answers.is_empty() { return none }
  prove circle.pieces[repour.seat].color == color
    and would_work(circle.pieces, repour.seat, answers[0])
  Challenge { chain: circle.pieces, repour, answers }
}

// The dice that can be poured again.
pub fn Circle.offers(self) -> List<Color> {
  claim every color: Color {
    result.has(color) == (Challenge.again(self, color) is not none)
  }

  Color.all.filter(color => Challenge.again(self, color) is not none)
}

pub fn Challenge.to_beat(self) -> Piece { @repour?.to_beat() else @chain[0] }

pub fn Challenge.to_lose_to(self) -> Piece { @repour?.to_lose_to() else @chain[@chain.size - 1] }

pub fn Challenge.circle_size(self) -> Int {
  if @repour is none { @chain.size + 1 } else { @chain.size }
}

pub fn Challenge.new_color(self) -> Color { @repour?.old_piece().color else Color.all[@chain.size] }

pub fn Challenge.twin_of(self, die: Die) -> Piece? {
  claim if result is some(twin) { @chain.has(twin) }
  claim every piece in @chain {
    (result?.color == piece.color) == is_permutation(piece.die.faces, die.faces)
  }

  @chain.first_where(piece => piece.die.is_twin_of(die))
}

// Returns none if this die doesn't meet the challenge.
pub fn Challenge.close_with(self, die: Die) -> Circle? {
  spec is_new = every piece in @chain { not is_permutation(piece.die.faces, die.faces) }
  claim if @repour is some(repour) {
    (result is not none) == would_work(@chain, repour.seat, die)
  } else {
    (result is not none) == (die.beats(@to_beat().die) and @to_lose_to().die.beats(die) and is_new)
  }

  claim if result is some(circle) {
    if @repour is some(repour) {
      circle.pieces == @chain.with_item_at(repour.seat, @chain[repour.seat].poured_again(die))
        and strength(circle.pieces) > strength(@chain)
    } else {
      circle.pieces == @chain + [Piece { color: @new_color(), die }]
    }
  }

  if @repour is some(repour) {
    if not repour.accepts(die) { return none }
    proof still_differ(@chain, repour.seat, die)
    return Circle { pieces: repour.pieces_with(die) }
  }

  if not closes(@chain, die) { return none }
  Circle { pieces: @chain + [Piece { color: @new_color(), die }] }
}

// Nobody is ever left pouring for a die that doesn't exist.
pub proof fn every_challenge_can_be_met(challenge: Challenge) {
  claim challenge.close_with(challenge.answers[0]) is not none
}

pub proof fn last_die_closes_the_rest(circle: Circle) {
  spec last = circle.pieces.size - 1
  claim Challenge.of(circle.pieces[..last]) is some(challenge)
    and challenge.close_with(circle.pieces[last].die) == circle
}

// A challenge for each place where the circle could take another die. The first place is between
// the newest die and the one that it beats, and the rest follow the arrows.
pub fn Circle.openings(self) -> List<Challenge> {
  claim result == range_list(0, @pieces.size)
    .filter_map(seat => Challenge.of(@pieces[seat..] + @pieces[..seat]))
  claim every opening in result {
    any seat in 0..@pieces.size { opening.chain == @pieces[seat..] + @pieces[..seat] }
  }

  claim every seat in 0..@pieces.size {
    if Challenge.of(@pieces[seat..] + @pieces[..seat]) is some(opening) { result.has(opening) }
  }

  var challenges = List<Challenge>()
  for seat in 0..@pieces.size {
    if Challenge.of(@pieces[seat..] + @pieces[..seat]) is some(challenge) {
      challenges.push(challenge)
    }
  }

  challenges
}

// This die is new to the circle, and could go just before this seat.
pub spec fn Circle.has_room_for(self, die: Die, seat: Int) -> Bool {
  0 <= seat < @pieces.size
    and die.beats(@pieces[seat].die)
    and @pieces[if seat == 0 { @pieces.size - 1 } else { seat - 1 }].die.beats(die)
    and every piece in @pieces { not is_permutation(piece.die.faces, die.faces) }
}

pub proof fn opens_wherever_there_is_room(circle: Circle, die: Die, seat: Int) {
  require circle.pieces.size < full_circle and circle.has_room_for(die, seat)
  claim Challenge.of(circle.pieces[seat..] + circle.pieces[..seat]) is not none

  chain = circle.pieces[seat..] + circle.pieces[..seat]

  // These are the three things that a challenge needs.
  prove is_chain(chain), all_differ(chain), closes(chain, die)
}
