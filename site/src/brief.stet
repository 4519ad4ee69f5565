// The headline, which sets the challenge and then gives the verdict.
import ./catalog { catalog }
import ./circle { Challenge }
import ./die { Die, tally }
import ./faces { Name }
import ./game
import ./piece { Piece }

pub view Brief(challenge: Challenge) {
  <div class="brief" role="status">
    if game.poured is some(die) {
      <Verdict challenge={challenge} die={die}/>
    } else {
      <h2>
        "Pour a die that beats " <Name color={challenge.to_beat().color}/>
        " and loses to " <Name color={challenge.to_lose_to().color}/>
      </h2>
      <p>
        "{challenge.answers.size} of the {catalog.dice.size} possible dice would close this circle."
      </p>
    }
  </div>
}

view Verdict(challenge: Challenge, die: Die) {
  <h2>
    if game.closed_circle is some(circle) {
      "You’ve closed a circle of {circle.pieces.size}!"
    } else if challenge.twin_of(die) is some(twin) {
      "That’s " <Name color={twin.color}/> " again. The circle needs a new die."
    } else {
      "That one doesn’t close the circle."
    }
  </h2>
  <p>
    "It {result_against(die, challenge.to_beat())}, and {result_against(die, challenge.to_lose_to())}."
  </p>
}

fn result_against(die: Die, rival: Piece) -> Text {
  score = tally(die.faces, rival.die)
  verb = if die.beats(rival.die) {
    "beats"
  } else if rival.die.beats(die) {
    "loses to"
  } else {
    "is even with"
  }

  "{verb} {rival.name()} {score.wins}–{score.losses}"
}
