// What a plan is said to give, besides its two scores.
import ./circle { Challenge }
import ./die { Die }
import ./piece { Color }
import ./strength { strength, twins_are_as_strong }

pub type Outlook = twin(Color) | strength(Int) | no_circle

// While the circle is growing, there's nothing to say of a plan that's no twin.
pub fn outlook(challenge: Challenge, plan: Die) -> Outlook? {
  // A strength above the one to pass is shown exactly when pouring the plan would give it.
  claim if result is some(:strength(shown)) and shown > strength(challenge.pieces()) {
    challenge.close_with(plan) is some(circle) and strength(circle.pieces) == shown
  }

  claim if challenge.aim is :strengthen(_) and challenge.close_with(plan) is some(circle) {
    result == some(Outlook.strength(strength(circle.pieces)))
  }

  // The twin of any die but the one that's being poured again is named, and no other plan is.
  claim every piece in challenge.pieces() {
    (result == some(Outlook.twin(piece.color)))
      == (is_permutation(piece.die.faces, plan.faces) and piece.color != challenge.color_to_pour())
  }

  if challenge.twin_of(plan) is some(twin) and twin.color != challenge.color_to_pour() {
    return Outlook.twin(twin.color)
  }

  :strengthen(repour) = challenge.aim else return none

  // The old die is refused too, but it only gives the strength that there is already.
  proof if repour.old_piece().die.is_twin_of(plan) {
    twins_are_as_strong(challenge.pieces(), repour.pieces_with(plan))
  }

  Outlook.strength(repour.strength_with(plan) else return Outlook.no_circle)
}
