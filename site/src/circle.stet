// Circles of dice, and the challenges that make one wider or stronger.
import ./die { Die }
import ./gap { Gap, closes, is_chain }
import ./piece { Color, Piece }
import ./repour { Repour, would_work }
import ./strength { strength }

// The game is won when the circle has as many dice as a clock has hours.
pub const full_circle = 12

// A new die widens the circle. Once there are twelve, a die that's poured again strengthens it.
pub type Aim = widen(Gap) | strengthen(Repour)

pub type Challenge { pub readonly aim: Aim, pub readonly answers: List<Die> }
  // A challenge is set only if some die can meet it.
  claim @answers.size > 0 and every answer in @answers { meets(@aim, answer) }
  // Every die that meets it is among the answers.
  claim every die: Die {
    if meets(@aim, die) { @answers.has(die.sorted()) }
  }

pub type Circle { pub readonly pieces: List<Piece> }
  claim 3 <= @pieces.size <= full_circle
  claim every at in 1..@pieces.size { @pieces[at - 1].die.beats(@pieces[at].die) }
  claim @pieces[@pieces.size - 1].die.beats(@pieces[0].die)
  claim all_differ(@pieces)
  // The newest color comes last, whichever die was poured most recently.
  claim Int(@pieces[@pieces.size - 1].color) == @pieces.size - 1

// No two are twins or share a color. No color is skipped either, so the next one is always free.
pub fn all_differ(pieces: [Piece]) -> Bool {
  claim result == every later in 0..pieces.size {
    Int(pieces[later].color) < pieces.size and every earlier in 0..later {
      pieces[earlier].color != pieces[later].color
        and not is_permutation(pieces[earlier].die.faces, pieces[later].die.faces)
    }
  }

  for at, piece in pieces {
    if Int(piece.color) >= pieces.size { return false }
    for earlier in pieces[..at] {
      if earlier.color == piece.color or earlier.die.is_twin_of(piece.die) { return false }
    }
  }

  true
}

proof fn still_differ(pieces: [Piece], seat: Int, die: Die) {
  require all_differ(pieces) and 0 <= seat < pieces.size
  require every piece in pieces { not is_permutation(piece.die.faces, die.faces) }
  claim all_differ(pieces.with_item_at(seat, pieces[seat].poured_again(die)))
}

spec fn meets(aim: Aim, die: Die) -> Bool {
  match aim {
    :widen(gap) => closes(gap.chain, die)
    :strengthen(repour) => would_work(repour.circle.pieces, repour.seat, die)
  }
}

// The challenge of closing this chain, which is set exactly when some die would close it.
pub fn Challenge.of(chain: [Piece]) -> Challenge? {
  claim (result is not none)
    == (2 <= chain.size < full_circle
      and is_chain(chain)
      and all_differ(chain)
      and any die: Die { closes(chain, die) })
  claim if result is some(challenge) { challenge.aim is :widen(gap) and gap.chain == chain }

  gap = try Gap.of(chain)
  answers = gap.answers()
  if answers.is_empty() { return none }
  Challenge { aim: :widen(gap), answers }
}

// The challenge of pouring this die again, which is set exactly when some die would work.
pub fn Challenge.again(circle: Circle, color: Color) -> Challenge? {
  claim (result is not none)
    == (circle.pieces.size == 12 and any seat, piece in circle.pieces {
      piece.color == color and any die: Die { would_work(circle.pieces, seat, die) }
    })

  claim if result is some(challenge) {
    challenge.aim is :strengthen(repour)
      and repour.circle == circle
      and repour.old_piece().color == color
  }

  repour = try Repour.of(circle, color)
  answers = repour.answers()
  if answers.is_empty() { return none }
  prove circle.pieces[repour.seat].color == color
    and would_work(circle.pieces, repour.seat, answers[0])
  Challenge { aim: :strengthen(repour), answers }
}

// The dice that can be poured again.
pub fn Circle.offers(self) -> List<Color> {
  claim every color: Color {
    result.has(color) == (Challenge.again(self, color) is not none)
  }

  Color.all.filter(color => Challenge.again(self, color) is not none)
}

// The dice on the table. One that's being poured again stays among them until a new one works.
pub fn Challenge.pieces(self) -> [Piece] {
  claim result.size >= 2 and is_chain(result) and all_differ(result)

  match @aim {
    :widen(gap) => gap.chain
    :strengthen(repour) => repour.circle.pieces
  }
}

pub fn Challenge.to_beat(self) -> Piece {
  match @aim {
    :widen(gap) => gap.to_beat()
    :strengthen(repour) => repour.to_beat()
  }
}

pub fn Challenge.to_lose_to(self) -> Piece {
  match @aim {
    :widen(gap) => gap.to_lose_to()
    :strengthen(repour) => repour.to_lose_to()
  }
}

// How many dice the circle has once the challenge is met.
pub fn Challenge.circle_size(self) -> Int {
  match @aim {
    :widen(gap) => gap.chain.size + 1
    :strengthen(_) => full_circle
  }
}

pub fn Challenge.color_to_pour(self) -> Color {
  match @aim {
    :widen(gap) => gap.new_color()
    :strengthen(repour) => repour.old_piece().color
  }
}

pub fn Challenge.twin_of(self, die: Die) -> Piece? {
  claim if result is some(twin) { @pieces().has(twin) }
  claim every piece in @pieces() {
    (result?.color == piece.color) == is_permutation(piece.die.faces, die.faces)
  }

  @pieces().first_where(piece => piece.die.is_twin_of(die))
}

// Returns none if this die doesn't meet the challenge.
pub fn Challenge.close_with(self, die: Die) -> Circle? {
  spec before = @pieces()
  spec is_new = every piece in before { not is_permutation(piece.die.faces, die.faces) }
  claim (result is not none) == match @aim {
    :widen(_) => die.beats(@to_beat().die) and @to_lose_to().die.beats(die) and is_new
    :strengthen(repour) => would_work(before, repour.seat, die)
  }

  claim if result is some(circle) {
    match @aim {
      :widen(gap) => circle.pieces == before + [Piece { color: gap.new_color(), die }]
      :strengthen(repour) => circle.pieces
          == before.with_item_at(repour.seat, before[repour.seat].poured_again(die))
        and strength(circle.pieces) > strength(before)
    }
  }

  match @aim {
    :widen(gap) => {
      if not closes(gap.chain, die) { return none }
      Circle { pieces: gap.pieces_with(die) }
    }
    :strengthen(repour) => {
      if not repour.accepts(die) { return none }
      proof still_differ(repour.circle.pieces, repour.seat, die)
      Circle { pieces: repour.pieces_with(die) }
    }
  }
}

// Nobody is ever left pouring for a die that doesn't exist.
pub proof fn every_challenge_can_be_met(challenge: Challenge) {
  claim challenge.close_with(challenge.answers[0]) is not none
}

pub proof fn last_die_closes_the_rest(circle: Circle) {
  spec last = circle.pieces.size - 1
  claim Challenge.of(circle.pieces[..last]) is some(challenge)
    and challenge.close_with(circle.pieces[last].die) == circle
}

// A challenge for each place where the circle could take another die. The first place is between
// the newest die and the one that it beats, and the rest follow the arrows.
pub fn Circle.openings(self) -> List<Challenge> {
  claim result == range_list(0, @pieces.size)
    .filter_map(seat => Challenge.of(@pieces[seat..] + @pieces[..seat]))
  claim every opening in result {
    any seat in 0..@pieces.size { opening.pieces() == @pieces[seat..] + @pieces[..seat] }
  }

  claim every seat in 0..@pieces.size {
    if Challenge.of(@pieces[seat..] + @pieces[..seat]) is some(opening) { result.has(opening) }
  }

  var challenges = List<Challenge>()
  for seat in 0..@pieces.size {
    if Challenge.of(@pieces[seat..] + @pieces[..seat]) is some(challenge) {
      challenges.push(challenge)
    }
  }

  challenges
}

// This die is new to the circle, and could go just before this seat.
pub spec fn Circle.has_room_for(self, die: Die, seat: Int) -> Bool {
  0 <= seat < @pieces.size
    and die.beats(@pieces[seat].die)
    and @pieces[if seat == 0 { @pieces.size - 1 } else { seat - 1 }].die.beats(die)
    and every piece in @pieces { not is_permutation(piece.die.faces, die.faces) }
}

pub proof fn opens_wherever_there_is_room(circle: Circle, die: Die, seat: Int) {
  require circle.pieces.size < full_circle and circle.has_room_for(die, seat)
  claim Challenge.of(circle.pieces[seat..] + circle.pieces[..seat]) is not none

  chain = circle.pieces[seat..] + circle.pieces[..seat]

  // These are the three things that a challenge needs.
  prove is_chain(chain), all_differ(chain), closes(chain, die)
}
