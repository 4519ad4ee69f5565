// What a die would do if it were poured. The headline, the coach's line and the plan's row all go
// by this, and each says where it words it differently.
import ./circle { Challenge, Circle }
import ./die { Die }
import ./piece { Piece }
import ./strength { strength }

// The first that applies is given, so a twin is called one even if it breaks a link too.
pub type Verdict =
  | works(Circle)
  // It's the twin of the die that's being poured again.
  | old_die(Piece)
  | twin(Piece)
  | no_stronger(strength: Int)
  | breaks_link

pub fn verdict_on(challenge: Challenge, die: Die) -> Verdict {
  claim challenge.close_with(die) == if result is :works(circle) { some(circle) } else { none }
  claim if result is :no_stronger(given) {
    given <= strength(challenge.pieces())
      and every half in halves(challenge) { half.is_met_by(die) }
  }

  claim if result is :breaks_link {
    any half in halves(challenge) { not half.is_met_by(die) }
  }

  if challenge.close_with(die) is some(circle) { return :works(circle) }
  if challenge.twin_of(die) is some(twin) {
    return if twin.color == challenge.color_to_pour() { :old_die(twin) } else { :twin(twin) }
  }

  :strengthen(repour) = challenge.aim else return :breaks_link
  :no_stronger(repour.strength_with(die) else return :breaks_link)
}

pub table Role | verb: Str {
  beat         | "Beat"
  lose_to      | "Lose to"
}

// One of the two links that a die has to make.
pub data Half { key role: Role, rival: Piece }

pub fn halves(challenge: Challenge) -> [Half; 2] {
  [
    Half { role: :beat, rival: challenge.to_beat() },
    Half { role: :lose_to, rival: challenge.to_lose_to() },
  ]
}

pub fn Half.is_met_by(self, die: Die) -> Bool {
  match @role {
    :beat => die.beats(@rival.die)
    :lose_to => @rival.die.beats(die)
  }
}
