// The title and the settings.
import icons { Icon }
import widgets/dialog
import ./game
import ./help { Help }
import ./presses
import ./saves
import ./stream { Pace }

pub view Masthead() {
  var shows_help = false

  <header class="masthead" on.click={presses.return_focus(event)}>
    <h1>"Pour Your Own Dice"</h1>
    <div class="segmented" role="group" aria-label="Pace">
      for pace in Pace.all {
        <button
          aria-pressed={pace == saves.settings.pace}
          disabled={game.is_pouring}
          on.click={saves.set_pace(pace)}
        >
          {pace.title}
        </button>
      }
    </div>
    <button
      class="ghost icon"
      aria-label="Sound"
      aria-pressed={saves.settings.has_sound}
      on.click={saves.toggle_sound()}
    >
      <Icon name={if saves.settings.has_sound { icons.volume_2 } else { icons.volume_x }}/>
    </button>
    <button class="ghost" disabled={game.is_pouring} on.click={ask_for_new_game()}>
      <Icon name={icons.rotate_ccw}/><span>"New game"</span>
    </button>
    <button class="ghost" disabled={game.is_pouring} on.click={@shows_help = true}>
      <Icon name={icons.book_open}/><span>"How to play"</span>
    </button>
  </header>
  if @shows_help { <Help on.close={@shows_help = false}/> }
}

action ask_for_new_game() {
  skip if running

  // If another tab's circle turns out to be at stake, the player is asked about that one.
  loop {
    at_stake = saves.progress.circle()
    if game.has_circle_to_lose() and not await agrees_to_give_up() { return }
    if game.begin_anew(at_stake) { break }
  }

  Window.focus("pour")
}

fn agrees_to_give_up() -> Bool {
  await dialog.confirm(
    "Give up this circle?",
    detail: "The dice that you’ve poured will be cleared away, and you’ll get two new rivals.",
    accept: "Give it up",
    decline: "Keep it",
    is_destructive: true,
  )
}
