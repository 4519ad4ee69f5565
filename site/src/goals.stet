// The two halves of a challenge, each with its grid.
import icons { Icon }
import ./circle { Challenge }
import ./game
import ./grid { Grid }
import ./faces { Name }
import ./piece { Color, Piece }

pub view Goals(challenge: Challenge) {
  live weaker = challenge.to_beat()
  live stronger = challenge.to_lose_to()

  <div class="goals">
    <Goal
      verb="Beat"
      rival={@weaker}
      color={challenge.color_to_pour()}
      is_met={game.die_on_show.map(die => die.beats(@weaker.die))}
    />
    <Goal
      verb="Lose to"
      rival={@stronger}
      color={challenge.color_to_pour()}
      is_met={game.die_on_show.map(die => @stronger.die.beats(die))}
    />
  </div>
}

// `is_met` is none until there's a whole die to judge.
view Goal(verb: Str, rival: Piece, color: Color, is_met: Bool?) {
  <section class="goal panel">
    <header>
      <h3>"{verb} " <Name color={rival.color}/></h3>
      if is_met is some(answer) { <Stamp is_met={answer}/> }
    </header>
    <Grid faces={game.faces_on_show} color={color} rival={rival}/>
  </section>
}

pub view Stamp(is_met: Bool) {
  if is_met {
    <span class="stamp met"><Icon name={icons.check}/>"Yes"</span>
  } else {
    <span class="stamp"><Icon name={icons.x}/>"No"</span>
  }
}
