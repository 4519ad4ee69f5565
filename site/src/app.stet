// The page's frame, and its keys.
import widgets/dialog
import ./bench { Bench }
import ./brief { Brief }
import ./circle { Challenge, full_circle }
import ./game
import ./goals { Goals }
import ./masthead { Masthead }
import ./ring { Ring }
import ./scorecard { Scorecard }

view Page() {
  <div class="table-top dark" on.keydown={hear_key(event)} on.click={return_focus(event)}>
    <Masthead/>
    if game.standing is :playing(challenge) {
      <main class="workshop">
        <Brief challenge={challenge}/>
        <Bench challenge={challenge}/>
        <Goals challenge={challenge}/>
        <CircleSoFar challenge={challenge}/>
      </main>
    }
    <dialog.ConfirmDialog/>
  </div>
}

view CircleSoFar(challenge: Challenge) {
  <section class="circle-so-far panel">
    <h3>"Your circle"</h3>
    <p>"Each die beats the one that it points to. Can you get to {full_circle}?"</p>
    <Ring
      pieces={game.closed_circle?.pieces else challenge.chain}
      missing={if game.closed_circle is none { challenge.new_color() } else { none }}
    />
    <Scorecard/>
  </section>
}

// Someone who has clicked Hint and then presses Space means to pour, and not to get another hint.
fn return_focus(event: PointerEvent) {
  if event.click_count > 0 and not event.touch { Window.focus("pour") }
}

// Space belongs to whichever control has the focus, and otherwise to the pour.
fn hear_key(event: KeyEvent) {
  match event.key {
    " " if event.target_is_self => bench.press_by_key(event)
    "Escape" => game.abandon_pour()
    else => return
  }
}
