// What the plan would do. It sits by the six faces, since a phone has no room there for the grids.
import ./circle { Challenge }
import ./die { Die, tally }
import ./faces { Name }
import ./goals { Stamp }
import ./outlook { outlook }
import ./piece { Piece }

pub view Forecast(challenge: Challenge, plan: Die) {
  live weaker = challenge.to_beat()
  live stronger = challenge.to_lose_to()

  <div class="forecast" role="status">
    <b>"Plan"</b>
    <Half verb="Beat" rival={@weaker} plan={plan} is_met={plan.beats(@weaker.die)}/>
    <Half verb="Lose to" rival={@stronger} plan={plan} is_met={@stronger.die.beats(plan)}/>
    match outlook(challenge, plan) {
      some(:twin(color)) => <p><span>"Twin of "</span><Name color={color}/></p>
      some(:strength(strength)) => <p><span>"Strength "</span><strong>{strength}</strong></p>
      some(:no_circle) => <p><span>"Strength "</span><strong>"no circle"</strong></p>
      none => {}
    }
  </div>
}

view Half(verb: Str, rival: Piece, plan: Die, is_met: Bool) {
  live score = tally(plan.faces, rival.die)

  <p>
    <span>"{verb} " <Name color={rival.color}/> " "</span>
    <strong><Stamp is_met={is_met}/> " {@score.wins}–{@score.losses}"</strong>
  </p>
}
