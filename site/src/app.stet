// The page's frame, and its keys.
import widgets/dialog
import ./bench { Bench }
import ./brief { Brief }
import ./circle { Challenge, full_circle }
import ./duel { Duel, Link }
import ./finale { Finale }
import ./game
import ./goals { Goals }
import ./masthead { Masthead }
import ./presses
import ./ring { Ring }
import ./scorecard { Scorecard }

view Page() {
  <div class="table-top dark" on.keydown={hear_key(event)}>
    <Masthead/>
    match game.standing {
      :playing(challenge) => <Workshop challenge={challenge}/>
      :finished(circle) => <Finale circle={circle} key={circle}/>
    }
    <dialog.ConfirmDialog/>
  </div>
}

view Workshop(challenge: Challenge) {
  <main class="workshop">
    <Brief challenge={challenge}/>
    <Bench challenge={challenge}/>
    <Goals challenge={challenge}/>
    <CircleSoFar challenge={challenge}/>
  </main>
}

view CircleSoFar(challenge: Challenge) {
  var chosen: Link? = none

  <section class="circle-so-far panel">
    <h3>"Your circle"</h3>
    <p>
      "Each die beats the one that it points to: it rolls higher more often than lower. "
      "Can you grow the circle to {full_circle}?"
    </p>
    <Ring
      pieces={game.closed_circle?.pieces else challenge.chain}
      is_locked={game.is_pouring}
      on.choose={@chosen = value}
      missing={if game.closed_circle is none { challenge.new_color() } else { none }}
    />
    <p class="tip">"Choose a die to roll it against the one that beats it."</p>
    <Scorecard/>
  </section>
  if @chosen is some(link) {
    <dialog.Dialog aria-label="Two dice from the circle" on.close={@chosen = none}>
      <Duel link={link}/>
      <button
        on.click={
          @chosen = none
          presses.return_focus(event)
        }
      >
        "Back to the funnel"
      </button>
    </dialog.Dialog>
  }
}

// Space belongs to whichever control has the focus, and otherwise to the pour.
fn hear_key(event: KeyEvent) {
  match event.key {
    " " if event.target_is_self => presses.key_down(event)
    "Escape" => game.abandon_pour()
    else => return
  }
}
