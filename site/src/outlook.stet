// What a plan is said to give, besides its two scores.
import ./circle { Challenge }
import ./die { Die }
import ./strength { strength }

pub type Outlook = strength(Int) | no_circle

// While the circle is growing, the scores say it all.
pub fn outlook(challenge: Challenge, plan: Die) -> Outlook? {
  // A strength above the one to pass is shown exactly when pouring the plan would give it.
  claim if result is some(:strength(shown)) and shown > strength(challenge.chain) {
    challenge.close_with(plan) is some(circle) and strength(circle.pieces) == shown
  }

  claim if challenge.repour is not none and challenge.close_with(plan) is some(circle) {
    result == some(Outlook.strength(strength(circle.pieces)))
  }

  repour = try challenge.repour
  Outlook.strength(repour.strength_with(plan) else return Outlook.no_circle)
}
