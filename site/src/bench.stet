// The workbench: the funnel, the six faces laid out in a row, and the button that does it all.
import icons { Icon }
import ./circle { Challenge }
import ./coach
import ./confetti { Confetti }
import ./forecast { Forecast }
import ./funnel { Funnel }
import ./game
import ./presses
import ./sketch
import ./tray { Tray }

pub view Bench(challenge: Challenge) {
  <div
    class="bench color-{challenge.color_to_pour().name}"
    class.planning={sketch.planned is not none}
    role="presentation"
    on.click={presses.return_focus(event)}
  >
    <div
      class="alcove"
      role="presentation"
      class.triumphant={game.closed_circle is not none}
      on.pointerdown={presses.pointer_down(event)}
      on.click={presses.click(event)}
    >
      <Funnel stream={game.stream} plan={sketch.planned}/>
      if game.closed_circle is some(circle) { <Confetti circle={circle}/> }
    </div>
    if sketch.planned is some(plan) { <Forecast challenge={challenge} plan={plan}/> }
    <Tray/>
    <PourButton/>
    <p class="coach" aria-live="polite">{coach.advice(challenge)}</p>
    <Aids challenge={challenge}/>
  </div>
}

view PourButton() {
  <button
    id="pour"
    class="pour-button"
    on.pointerdown={presses.pointer_down(event)}
    on.keydown={if event.key is " " | "Enter" { presses.key_down(event) }}
    on.keyup={if event.key == " " { event.prevent_default() }}
    on.click={presses.click(event)}
  >
    match game.phase {
      :ready => "Pour"
      :pouring if game.stream.pour.can_turn() => "Turn the die"
      :pouring => "The sixth face gets the rest"
      :setting => "Setting…"
      :judged if game.closed_circle is none => "Try again"
      :judged if game.next_standing is some(:finished(_)) => "See the whole circle"
      :judged => "Widen the circle"
    }
  </button>
}

pub view Aids(challenge: Challenge) {
  <div class="aids">
    if game.is_pouring {
      <button on.click={game.abandon_pour()}><Icon name={icons.undo_2}/>"Stop pouring"</button>
    } else if game.phase == :ready and sketch.planned is not none {
      <button on.click={sketch.clear()}><Icon name={icons.eraser}/>"Drop the plan"</button>
    } else {
      <button disabled={not game.is_between_pours} on.click={game.begin_plan()}>
        <Icon name={icons.pencil}/>"Plan it first"
      </button>
    }
    <button
      disabled={not game.is_between_pours or game.has_working_plan}
      on.click={game.take_hint(challenge)}
    >
      <Icon name={icons.lightbulb}/>"Hint"
    </button>
    if challenge.aim is :strengthen(repour) {
      <button disabled={not game.is_between_pours} on.click={game.keep_old_die()}>
        "Keep the old {repour.old_piece().name()}"
      </button>
    }
  </div>
}
