// A game as it's saved, and how it comes back.
import json { Json }
import ./circle { Challenge, Circle, full_circle, last_die_closes_the_rest }
import ./die { Die, ordinary }
import ./ladder { Standing, challenge_between, is_ahead_of, is_same_game, standing_after }
import ./old_saves
import ./piece { Color, Piece }
import ./strength { strength }

// The counts are for this game, and the longest and strongest circles are for all time.
pub data Progress {
  // The dice in the order of their colors, which is the order that they were first made in.
  history: List<Die> = [],
  // Their order around the circle. It's empty until one closes, and in an old save.
  order: List<Color> = [],
  // If Ruby or Sky has been poured again, the history has the new die, and the dealt one is here.
  dealt_ruby: Die? = none,
  dealt_sky: Die? = none,
  pours: Size = 0,
  hints: Size = 0,
  longest_circle: Size = 0,
  // An older save has none, even if its circle is finished, so read it by `strongest_ever`.
  strongest_circle: Int = 0,
}

Progress is Json

pub fn Progress.count(edit self, pours: Size, hints: Size) {
  claim self == Progress { ..old self, pours: @pours, hints: @hints }
  claim @pours == min(old @pours + pours, Size.largest())
  claim @hints == min(old @hints + hints, Size.largest())

  @pours.add_capped(pours)
  @hints.add_capped(hints)
}

// A tab may have missed another's save, so this only replaces a circle of the same game, which is
// shorter, or else finished and weaker.
pub fn Progress.keep(edit self, circle: Circle) {
  spec saved = old @pieces()
  spec is_ahead = is_same_game(saved, circle.pieces) and is_ahead_of(circle.pieces, saved)

  // The same circle comes back, whatever rule then opens it.
  claim if is_ahead {
    @circle() == circle
  } else {
    self == Progress {
      ..old self,
      longest_circle: @longest_circle,
      strongest_circle: @strongest_circle,
    }
  }

  // A saved circle never shrinks or turns into another game's, and a finished one never weakens.
  claim if old @circle() is some(was) {
    @circle() is some(now)
      and now.pieces.size >= was.pieces.size
      and is_same_game(was.pieces, now.pieces)
      and (was.pieces.size < 12 or strength(now.pieces) >= strength(was.pieces))
  }

  claim @strongest_ever() == max(old @strongest_ever(), record_set_by(circle))

  @longest_circle = max(@longest_circle, circle.pieces.size)
  @strongest_circle = max(@strongest_ever(), record_set_by(circle))
  pieces = @pieces()
  if not (is_same_game(pieces, circle.pieces) and is_ahead_of(circle.pieces, pieces)) { return }

  @history = history_of(circle)
  @order = circle.pieces.map(piece => piece.color)
  @dealt_ruby = circle.pieces.first_where(piece => piece.color == :ruby)?.dealt_as
  @dealt_sky = circle.pieces.first_where(piece => piece.color == :sky)?.dealt_as
  prove @seated(@order) == circle.pieces by { seats_each_piece(self, @order, circle.pieces) }

  proof closes_again(circle)
}

// Whichever of the twelve is poured again, the save that held the old circle takes the new one.
pub proof fn die_poured_again_is_saved(saved: Progress, color: Color, die: Die) {
  claim if saved.circle() is some(circle)
      and Challenge.again(circle, color) is some(challenge)
      and challenge.close_with(die) is some(stronger) {
    after_keeping(saved, stronger).circle() == stronger
  }
}

fn after_keeping(take saved: Progress, circle: Circle) -> Progress {
  saved.keep(circle)
  saved
}

// `given_up` is the circle that was saved when the player chose to start over. Another tab may have
// saved since, or this one may not have heard. Returns whether the game began.
pub fn Progress.begin_game(edit self, rivals: [Die], given_up: Circle?) -> Bool {
  // No other circle is ever cleared away.
  claim if old @circle() is some(was) and given_up != was { identical(self, old self) }

  claim result == (old @circle() is none or old @circle() == given_up)
  claim if result {
    @history == rivals and @order.is_empty() and @dealt_ruby is none and @dealt_sky is none
  }

  claim @strongest_ever() >= old @strongest_ever()

  if @circle() is some(saved) and given_up != saved { return false }
  self = Progress {
    history: rivals,
    dealt_ruby: none,
    dealt_sky: none,
    longest_circle: @longest_circle,
    strongest_circle: @strongest_ever(),
  }

  true
}

// This is 0 until there has been a circle of twelve.
pub fn Progress.strongest_ever(self) -> Int {
  claim result == max(@strongest_circle, record_set_by(@circle()))

  proof if @circle() is some(circle) { pigeonhole(circle.pieces, piece => piece.die, @history) }

  // The scorecard asks as each pour starts, so a circle that's too short to count isn't rebuilt.
  max(@strongest_circle, if @history.size < full_circle { 0 } else { record_set_by(@circle()) })
}

fn record_set_by(circle: read Circle?) -> Int {
  if circle is some(closed) and closed.pieces.size == full_circle {
    strength(closed.pieces)
  } else {
    0
  }
}

fn history_of(circle: Circle) -> List<Die> {
  claim every piece in circle.pieces { result.get(Int(piece.color)) == piece.die }

  var history = List.filled(circle.pieces.size, ordinary)
  for piece in circle.pieces { history[Int(piece.color)] = piece.die }
  history
}

// Where the saved game goes on from, or none if there isn't one.
pub fn Progress.standing(self) -> Standing? {
  claim if @circle() is some(circle) { result == standing_after(circle) }

  if @circle() is some(circle) { return standing_after(circle) }
  Standing.playing(try @first_challenge())
}

// It held a game, of which not even the rivals are left. Until the first circle closes, a sound
// save has only its counts.
pub fn Progress.is_spoiled(self) -> Bool {
  claim if not @history.is_empty() { result == (@standing() is none) }

  self != Progress { pours: @pours, hints: @hints } and @standing() is none
}

pub fn Progress.pieces(self) -> List<Piece> {
  @circle()?.pieces else @first_challenge()?.pieces() else []
}

// A save that's too damaged to make a circle is still of the game that was dealt.
fn Progress.first_challenge(self) -> Challenge? {
  [ruby, sky, ..] = @history else return none
  challenge_between([@dealt_ruby else ruby, @dealt_sky else sky])
}

// If a save is damaged, this is the last circle that was sound.
pub fn Progress.circle(self) -> Circle? {
  claim if result is some(circle) {
    every piece in circle.pieces { @history.has(piece.die) }
  }

  order = if @order.is_empty() { old_saves.order_of(@history) } else { @order }
  pieces = @seated(order)
  for size in reverse 3..=min(pieces.size, full_circle) {
    if circle_of_oldest(pieces, size) is some(circle) { return circle }
  }

  none
}

fn Progress.seated(self, order: [Color]) -> List<Piece> {
  claim every piece in result { @history.has(piece.die) }

  order.filter_map(color => @piece(color))
}

fn Progress.piece(self, color: Color) -> Piece? {
  die = try @history.get(Int(color))
  match color {
    :ruby => Piece { color, die, dealt_as: @dealt_ruby }
    :sky => Piece { color, die, dealt_as: @dealt_sky }
    else => Piece { color, die }
  }
}

// The circle as it was when it had `size` dice. It's closed afresh by the rules, so nothing that's
// been saved, even by hand, can put a false circle on the table.
fn circle_of_oldest(pieces: [Piece], size: Int) -> Circle? {
  claim if result is some(circle) {
    every piece in circle.pieces {
      any given in pieces { given.die == piece.die }
    }
  }

  oldest = pieces.filter(piece => Int(piece.color) < size)
  last = try oldest.find_where(piece => Int(piece.color) == size - 1)
  challenge = try Challenge.of(oldest[last + 1..] + oldest[..last])
  prove pieces.has(oldest[last])
    and every piece in challenge.pieces() { oldest.has(piece) and pieces.has(piece) }
  challenge.close_with(oldest[last].die)
}

proof fn seats_each_piece(saved: Progress, order: [Color], pieces: [Piece]) {
  require order == pieces.map(piece => piece.color)
  require every piece in pieces { saved.piece(piece.color) == piece }
  claim saved.seated(order) == pieces

  if pieces.size > 0 {
    seats_each_piece(saved, order[..order.size - 1], pieces[..pieces.size - 1])
  }
}

proof fn closes_again(circle: Circle) {
  claim circle_of_oldest(circle.pieces, circle.pieces.size) == circle

  pieces = circle.pieces
  last = pieces.size - 1
  prove pieces.filter(piece => Int(piece.color) < pieces.size) == pieces
  prove pieces.find_where(piece => Int(piece.color) == pieces.size - 1) == last
  prove pieces[last + 1..] + pieces[..last] == pieces[..last]
  last_die_closes_the_rest(circle)
}
