// The headline, which sets the challenge and then gives the verdict.
import ./catalog { catalog }
import ./circle { Challenge, Circle }
import ./die { Die, tally }
import ./faces { Name }
import ./game
import ./piece { Piece }
import ./strength { strength }
import ./verdict { verdict_on }

pub view Brief(challenge: Challenge) {
  <div class="brief" role="status">
    if game.poured is some(die) {
      <AfterPour challenge={challenge} die={die}/>
    } else {
      <h2>
        "Pour a die that beats " <Name color={challenge.to_beat().color}/>
        " and loses to " <Name color={challenge.to_lose_to().color}/>
      </h2>
      <p>
        chances = "{challenge.answers.size} of the {catalog.dice.size} possible dice"
        match challenge.aim {
          :widen(_) => "{chances} would close this circle."
          :strengthen(repour) => {
            <span>
              "Old "
              <Name color={repour.old_piece().color}/> ": "
              <b>{repour.old_piece().die.sorted().spelled()}</b>
              ". Strength to pass: " <b>{repour.strength_to_pass()}</b> "."
            </span>
            " "
            <span>"{chances} would work."</span>
          }
        }
      </p>
    }
  </div>
}

view AfterPour(challenge: Challenge, die: Die) {
  <h2>
    match verdict_on(challenge, die) {
      :works(circle) => "{congratulation(challenge, circle)}"
      // Once it's been poured, the old die is a miss like any other twin.
      :old_die(twin) | :twin(twin) => {
        "That’s " <Name color={twin.color}/> " again. The circle needs a new die."
      }
      :no_stronger(_) => "That keeps the circle, but makes it no stronger."
      :breaks_link => "That one doesn’t close the circle."
    }
  </h2>
  <p>
    "It {result_against(die, challenge.to_beat())}, and {result_against(die, challenge.to_lose_to())}."
  </p>
}

fn congratulation(challenge: Challenge, circle: Circle) -> Text {
  match challenge.aim {
    :widen(_) => "You’ve closed a circle of {circle.pieces.size}!"
    :strengthen(repour) =>
      "Stronger: from {repour.strength_to_pass()} to {strength(circle.pieces)}!"
  }
}

fn result_against(die: Die, rival: Piece) -> Text {
  score = tally(die.faces, rival.die)
  verb = if die.beats(rival.die) {
    "beats"
  } else if rival.die.beats(die) {
    "loses to"
  } else {
    "is even with"
  }

  "{verb} {rival.name()} {score.wins}–{score.losses}"
}
