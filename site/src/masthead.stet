// The title and the settings.
import icons { Icon }
import ./game
import ./help { Help }
import ./new_game
import ./presses
import ./saves
import ./stream { Pace }

pub view Masthead() {
  var shows_help = false

  <header class="masthead" on.click={presses.return_focus(event)}>
    <h1>"Pour Your Own Dice"</h1>
    <div class="segmented" role="group" aria-label="Pace">
      for pace in Pace.all {
        <button
          aria-pressed={pace == saves.settings.pace}
          disabled={game.is_pouring}
          on.click={saves.set_pace(pace)}
        >
          {pace.title}
        </button>
      }
    </div>
    <button
      class="ghost icon"
      aria-label="Sound"
      aria-pressed={saves.settings.has_sound}
      on.click={saves.toggle_sound()}
    >
      <Icon name={if saves.settings.has_sound { icons.volume_2 } else { icons.volume_x }}/>
    </button>
    <button class="ghost" disabled={game.is_pouring} on.click={new_game.ask()}>
      <Icon name={icons.rotate_ccw}/><span>"New game"</span>
    </button>
    <button class="ghost" disabled={game.is_pouring} on.click={@shows_help = true}>
      <Icon name={icons.book_open}/><span>"How to play"</span>
    </button>
  </header>
  if @shows_help { <Help on.close={@shows_help = false}/> }
}
