// The panel that shows the circle beside the funnel, and the dialog for a die that's chosen there.
import ./circle { Challenge, full_circle }
import ./duel { Duel, Link }
import ./game
import ./modal { Modal }
import ./ring { Ring }
import ./scorecard { Scorecard }

pub view CircleSoFar(challenge: Challenge) {
  var chosen: Link? = none
  live is_open = challenge.aim is :widen(_) and game.closed_circle is none

  <section class="circle-so-far panel">
    <h3>"Your circle"</h3>
    <p>
      "Each die beats the one that it points to: it rolls higher more often than lower. "
      match challenge.aim {
        :widen(_) => "Can you grow the circle to {full_circle}?"
        :strengthen(_) => "Wider wins make it stronger."
      }
    </p>
    <Ring
      pieces={game.pieces}
      missing={if @is_open { challenge.color_to_pour() } else { none }}
      current={if challenge.aim is :strengthen(repour) { repour.old_piece().color } else { none }}
      is_locked={game.is_pouring}
      on.choose={@chosen = value}
    />
    <p class="tip">"Choose a die to roll it against the one that beats it."</p>
    <Scorecard/>
  </section>
  if @chosen is some(link) {
    <Modal
      label="Two dice from the circle"
      close_label="Back to the funnel"
      on.close={@chosen = none}
    >
      <Duel link={link}/>
    </Modal>
  }
}
