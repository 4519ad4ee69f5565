// What a die is, and which of two dice wins.
import json { Json }

pub const face_count = 6

// An ordinary die has this many pips too.
pub const pip_total = 21

pub type Face = Int where 0 <= it < face_count
pub type Pips = Int where 0 <= it <= pip_total

pub data Die { faces: [Pips; face_count] } where faces.sum() == pip_total
Die is Json

pub const ordinary = Die { faces: [1, 2, 3, 4, 5, 6] }

// The same die, with its faces in rising order.
pub fn Die.sorted(self) -> Die {
  claim is_permutation(result.faces, @faces)
  claim is_rising(result.faces)

  var faces = @faces
  faces.sort()
  Die { faces }
}

pub spec fn is_rising(faces: [Pips]) -> Bool {
  every at in 1..faces.size { faces[at - 1] <= faces[at] }
}

// Twins have the same faces, in any order.
pub fn Die.is_twin_of(self, other: Die) -> Bool {
  claim result == is_permutation(@faces, other.faces)

  @sorted() == other.sorted()
}

pub fn Die.spelled(self) -> Text { @faces.map(pips => "{pips}").join(" ") }

pub type Outcome = win | tie | loss

pub fn outcome(roll: Int, against: Int) -> Outcome {
  if roll > against { :win } else if roll < against { :loss } else { :tie }
}

pub data Tally { wins: Int = 0, ties: Int = 0, losses: Int = 0 }

// Pairs each of these faces with each of the rival's. A die that's half poured has fewer than six.
pub fn tally(faces: [Pips], rival: Die) -> Tally {
  Tally {
    wins: count_pairings(faces, rival, :win),
    ties: count_pairings(faces, rival, :tie),
    losses: count_pairings(faces, rival, :loss),
  }
}

fn count_pairings(faces: [Pips], rival: Die, wanted: Outcome) -> Int {
  faces.sum(roll => rival.faces.count(against => outcome(roll, against) == wanted))
}

pub fn Die.beats(self, rival: Die) -> Bool {
  claim result == (higher_rolls(self, rival) > higher_rolls(rival, self))

  proof losses_are_the_rivals_wins(self, rival)
  score = tally(@faces, rival)
  score.wins > score.losses
}

// By how many pairings this die is ahead, so 20–12 is 8.
pub fn Die.margin_over(self, rival: Die) -> Int {
  claim result == higher_rolls(self, rival) - higher_rolls(rival, self)
  claim -36 <= result <= 36

  proof losses_are_the_rivals_wins(self, rival)
  score = tally(@faces, rival)
  score.wins - score.losses
}

// In how many pairings the first die shows more pips than the second.
spec fn higher_rolls(first: Die, second: Die) -> Int {
  first.faces.sum(roll => second.faces.count(against => roll > against))
}

proof fn losses_are_the_rivals_wins(die: Die, rival: Die) {
  claim count_pairings(die.faces, rival, :loss) == higher_rolls(rival, die)

  sum_by_rows_or_columns(
    die.faces,
    rival.faces,
    (roll, against) => if against > roll { 1 } else { 0 },
    roll => rival.faces.count(against => outcome(roll, against) == :loss),
    against => die.faces.count(roll => against > roll),
  )
}

pub proof fn all_pairings_are_counted(first: Die, second: Die) {
  spec score = tally(first.faces, second)
  claim score.wins + score.ties + score.losses == 36
}

pub proof fn ties_count_for_neither(first: Die, second: Die) {
  spec score = tally(first.faces, second)
  claim score.wins == higher_rolls(first, second)
  claim score.losses == higher_rolls(second, first)

  losses_are_the_rivals_wins(first, second)
}

pub proof fn no_two_dice_beat_each_other(first: Die, second: Die) {
  claim not (first.beats(second) and second.beats(first))
}

// The order in which a die's faces were poured makes no difference to who wins.
pub proof fn twins_fare_alike(die: Die, twin: Die, rival: Die) {
  require is_permutation(die.faces, twin.faces)
  claim die.beats(rival) == twin.beats(rival)
  claim rival.beats(die) == rival.beats(twin)
  claim die.margin_over(rival) == twin.margin_over(rival)
  claim rival.margin_over(die) == rival.margin_over(twin)

  prove higher_rolls(die, rival) == higher_rolls(twin, rival)
  prove higher_rolls(rival, die) == higher_rolls(rival, twin)
}
