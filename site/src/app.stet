// The page's frame, and its keys.
import ./bench { Bench }
import ./brief { Brief }
import ./game
import ./goals { Goals }

view Page() {
  <div class="table-top dark" on.keydown={hear_key(event)}>
    <header class="masthead"><h1>"Pour Your Own Dice"</h1></header>
    if game.standing is :playing(challenge) {
      <main class="workshop">
        <Brief challenge={challenge}/>
        <Bench challenge={challenge}/>
        <Goals challenge={challenge}/>
      </main>
    }
  </div>
}

// Space belongs to whichever control has the focus, and otherwise to the pour.
fn hear_key(event: KeyEvent) {
  match event.key {
    " " if event.target_is_self => bench.press_by_key(event)
    "Escape" => game.abandon_pour()
    else => return
  }
}
