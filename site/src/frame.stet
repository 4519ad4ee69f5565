// The page's frame, and its keys.
import widgets/dialog
import ./bench { Bench }
import ./brief { Brief }
import ./circle { Challenge }
import ./circle_so_far { CircleSoFar }
import ./finale { Finale }
import ./game
import ./goals { Goals }
import ./masthead { Masthead }
import ./notice { Notice }
import ./presses

pub view Frame() {
  <div
    class="table-top dark"
    role="presentation"
    on.keydown={hear_key(event)}
    on.click={presses.note_click(event)}
  >
    <Masthead/>
    <Notice/>
    match game.standing {
      :playing(challenge) => <Workshop challenge={challenge}/>
      :finished(circle) => <Finale circle={circle} key={circle}/>
    }
    <dialog.ConfirmDialog/>
  </div>
}

view Workshop(challenge: Challenge) {
  <main class="workshop" class.pouring-again={challenge.aim is :strengthen(_)}>
    <Brief challenge={challenge}/>
    <Bench challenge={challenge}/>
    <Goals challenge={challenge}/>
    <CircleSoFar challenge={challenge}/>
  </main>
}

// Space belongs to whichever control has the focus, and otherwise to the pour.
fn hear_key(event: KeyEvent) {
  match event.key {
    " " if event.target_is_self => presses.key_down(event)
    "Escape" => game.abandon_pour()
    else => return
  }
}
