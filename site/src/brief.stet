// The headline, which sets the challenge and then gives the verdict.
import ./catalog { catalog }
import ./circle { Challenge }
import ./die { Die, tally }
import ./faces { Name }
import ./game
import ./piece { Piece }
import ./strength { strength }

pub view Brief(challenge: Challenge) {
  <div class="brief" role="status">
    if game.poured is some(die) {
      <Verdict challenge={challenge} die={die}/>
    } else {
      <h2>
        "Pour a die that beats " <Name color={challenge.to_beat().color}/>
        " and loses to " <Name color={challenge.to_lose_to().color}/>
      </h2>
      <p>
        chances = "{challenge.answers.size} of the {catalog.dice.size} possible dice"
        match challenge.aim {
          :widen(_) => "{chances} would close this circle."
          :strengthen(repour) => {
            <span>
              "Old "
              <Name color={repour.old_piece().color}/> ": "
              <b>{repour.old_piece().die.sorted().spelled()}</b>
              ". Strength to pass: " <b>{repour.strength_to_pass()}</b> "."
            </span>
            " "
            <span>"{chances} would work."</span>
          }
        }
      </p>
    }
  </div>
}

view Verdict(challenge: Challenge, die: Die) {
  <h2>
    if game.closed_circle is some(circle) {
      if challenge.aim is :strengthen(repour) {
        "Stronger: from {repour.strength_to_pass()} to {strength(circle.pieces)}!"
      } else {
        "You’ve closed a circle of {circle.pieces.size}!"
      }
    } else if challenge.twin_of(die) is some(twin) {
      "That’s " <Name color={twin.color}/> " again. The circle needs a new die."
    } else if challenge.aim is :strengthen(repour) and repour.strength_with(die) is not none {
      "That keeps the circle, but makes it no stronger."
    } else {
      "That one doesn’t close the circle."
    }
  </h2>
  <p>
    "It {result_against(die, challenge.to_beat())}, and {result_against(die, challenge.to_lose_to())}."
  </p>
}

fn result_against(die: Die, rival: Piece) -> Text {
  score = tally(die.faces, rival.die)
  verb = if die.beats(rival.die) {
    "beats"
  } else if rival.die.beats(die) {
    "loses to"
  } else {
    "is even with"
  }

  "{verb} {rival.name()} {score.wins}–{score.losses}"
}
