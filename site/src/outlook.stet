// What a plan is said to give, besides its two scores.
import ./circle { Challenge }
import ./die { Die }
import ./piece { Color }
import ./strength { strength, twins_are_as_strong }

pub type Outlook = twin(Color) | strength(Int) | no_circle

// While the circle is growing, there's nothing to say of a plan that's no twin.
pub fn outlook(challenge: Challenge, plan: Die) -> Outlook? {
  // A strength above the one to pass is shown exactly when pouring the plan would give it.
  claim if result is some(:strength(shown)) and shown > strength(challenge.chain) {
    challenge.close_with(plan) is some(circle) and strength(circle.pieces) == shown
  }

  claim if challenge.repour is not none and challenge.close_with(plan) is some(circle) {
    result == some(Outlook.strength(strength(circle.pieces)))
  }

  // The twin of any die but the one that's being poured again is named, and no other plan is.
  claim every piece in challenge.chain {
    (result == some(Outlook.twin(piece.color)))
      == (is_permutation(piece.die.faces, plan.faces) and piece.color != challenge.new_color())
  }

  if challenge.twin_of(plan) is some(twin) and twin.color != challenge.new_color() {
    return Outlook.twin(twin.color)
  }

  repour = try challenge.repour

  // The old die is refused too, but it only gives the strength that there is already.
  proof if repour.old_piece().die.is_twin_of(plan) {
    twins_are_as_strong(challenge.chain, repour.pieces_with(plan))
  }

  Outlook.strength(repour.strength_with(plan) else return Outlook.no_circle)
}
