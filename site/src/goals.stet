// The two halves of a challenge, each with its grid.
import icons { Icon }
import ./circle { Challenge }
import ./game
import ./grid { Grid }
import ./faces { Name }
import ./piece { Color }
import ./verdict { Half, halves }

pub view Goals(challenge: Challenge) {
  <div class="goals">
    for half in halves(challenge) { <Goal half={half} color={challenge.color_to_pour()}/> }
  </div>
}

view Goal(half: Half, color: Color) {
  <section class="goal panel">
    <header>
      <h3>"{half.role.verb} " <Name color={half.rival.color}/></h3>
      if game.die_on_show is some(die) { <Stamp is_met={half.is_met_by(die)}/> }
    </header>
    <Grid faces={game.faces_on_show} color={color} rival={half.rival}/>
  </section>
}

pub view Stamp(is_met: Bool) {
  if is_met {
    <span class="stamp met"><Icon name={icons.check}/>"Yes"</span>
  } else {
    <span class="stamp"><Icon name={icons.x}/>"No"</span>
  }
}
