// Two dice rolled against each other many times, to see the grid's odds come true.
import random { Rng }
import ./die { Die, Pips, Tally, face_count, outcome }

// That's a hundred for each pairing, so the totals should come close to the grid's times a hundred.
pub const roll_count = 3600
pub const rolls_per_sample = 12

pub type RollOff {
  first: Die,
  second: Die,
  rng: Rng,
  pub readonly score: Tally = Tally {},
  pub readonly latest: (Pips, Pips),
  // How far ahead the first die was at the start, and at each sample since.
  pub readonly leads: List<Int> = [0],
}

pub fn RollOff.new(first: Die, second: Die, seed: Int) -> RollOff {
  RollOff { first, second, rng: random.new(seed), latest: (first.faces[0], second.faces[0]) }
}

pub fn RollOff.rolls(self) -> Int { @score.wins + @score.ties + @score.losses }

pub fn RollOff.roll(edit self, times: Int) {
  for _ in 0..min(times, roll_count - @rolls()) {
    @latest = (@first.faces[@rng.below(face_count)], @second.faces[@rng.below(face_count)])
    match outcome(@latest.0, @latest.1) {
      :win => @score.wins += 1
      :tie => @score.ties += 1
      :loss => @score.losses += 1
    }

    if @rolls() % rolls_per_sample == 0 { @leads.push(@score.wins - @score.losses) }
  }
}
