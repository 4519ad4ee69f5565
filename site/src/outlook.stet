// What a plan is said to give, besides its two scores.
import ./circle { Challenge }
import ./die { Die }
import ./piece { Color }
import ./strength { strength }
import ./verdict { verdict_on }

pub type Outlook = twin(Color) | strength(Int) | no_circle

// While the circle is growing, there's nothing to say of a plan that's no twin. A plan to pour a
// die again begins as the old die, which shows its own strength and isn't called a twin.
pub fn outlook(challenge: Challenge, plan: Die) -> Outlook? {
  // A strength above the one to pass is shown exactly when pouring the plan would give it.
  claim if result is some(:strength(shown)) and shown > strength(challenge.pieces()) {
    challenge.close_with(plan) is some(circle) and strength(circle.pieces) == shown
  }

  claim if challenge.aim is :strengthen(_) and challenge.close_with(plan) is some(circle) {
    result == some(Outlook.strength(strength(circle.pieces)))
  }

  // The twin of any die but the one that's being poured again is named, and no other plan is.
  claim every piece in challenge.pieces() {
    (result == some(Outlook.twin(piece.color)))
      == (is_permutation(piece.die.faces, plan.faces) and piece.color != challenge.color_to_pour())
  }

  match (verdict_on(challenge, plan), challenge.aim) {
    (:twin(twin), _) => Outlook.twin(twin.color)
    (_, :widen(_)) => none
    (:works(circle), _) => Outlook.strength(strength(circle.pieces))
    (:old_die(_), _) => Outlook.strength(strength(challenge.pieces()))
    (:no_stronger(given), _) => Outlook.strength(given)
    (:breaks_link, _) => Outlook.no_circle
  }
}
