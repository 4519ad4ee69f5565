// The two halves of a challenge, each with its grid.
import icons { Icon }
import ./circle { Challenge }
import ./game
import ./grid { Grid }
import ./faces { Name }
import ./piece { Color, Piece }

pub view Goals(challenge: Challenge) {
  live weaker = challenge.to_beat()
  live stronger = challenge.to_lose_to()

  <div class="goals">
    <Goal
      verb="Beat"
      rival={@weaker}
      color={challenge.new_color()}
      is_met={game.poured.map(die => die.beats(@weaker.die))}
    />
    <Goal
      verb="Lose to"
      rival={@stronger}
      color={challenge.new_color()}
      is_met={game.poured.map(die => @stronger.die.beats(die))}
    />
  </div>
}

// `is_met` is none until there's a whole die to judge.
view Goal(verb: Str, rival: Piece, color: Color, is_met: Bool?) {
  <section class="goal panel">
    <header>
      <h3>"{verb} " <Name color={rival.color}/></h3>
      match is_met {
        some(true) => <span class="stamp met"><Icon name={icons.check}/>"Yes"</span>
        some(false) => <span class="stamp"><Icon name={icons.x}/>"No"</span>
        none => {}
      }
    </header>
    <Grid faces={game.faces_on_show} color={color} rival={rival}/>
  </section>
}
