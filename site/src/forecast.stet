// What the plan would do. It sits by the six faces, since a phone has no room there for the grids.
import ./circle { Challenge }
import ./die { Die, tally }
import ./faces { Name }
import ./goals { Stamp }
import ./outlook { outlook }
import ./verdict { Half, halves }

pub view Forecast(challenge: Challenge, plan: Die) {
  <div class="forecast" role="status">
    <b>"Plan"</b>
    for half in halves(challenge) { <Score half={half} plan={plan}/> }
    match outlook(challenge, plan) {
      some(:twin(color)) => <p><span>"Twin of "</span><Name color={color}/></p>
      some(:strength(strength)) => <p><span>"Strength "</span><strong>{strength}</strong></p>
      some(:no_circle) => <p><span>"Strength "</span><strong>"no circle"</strong></p>
      none => {}
    }
  </div>
}

view Score(half: Half, plan: Die) {
  live score = tally(plan.faces, half.rival.die)

  <p>
    <span>"{half.role.verb} " <Name color={half.rival.color}/> " "</span>
    <strong><Stamp is_met={half.is_met_by(plan)}/> " {@score.wins}–{@score.losses}"</strong>
  </p>
}
