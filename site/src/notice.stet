// Tells the player that another tab has taken dice off the table.
import icons { Icon }
import ./in_play
import ./loss { Loss }
import ./presses

pub view Notice() {
  // A screen reader is surest to announce an alert that was on the page before its words were.
  <div class="notice" role="alert">
    if in_play.now.loss is some(loss) {
      <p>{wording(loss)}</p>
      <button
        class="ghost icon"
        aria-label="Dismiss"
        on.click={
          in_play.dismiss_loss()
          presses.return_focus(event)
        }
      >
        <Icon name={icons.x}/>
      </button>
    }
  </div>
}

fn wording(loss: Loss) -> Text {
  if loss.is_another_game {
    return "Another tab began a different game, so this circle was cleared away."
  }

  faces = loss.oldest.die.sorted().spelled()
  "Another tab got there first, so your {loss.oldest.name()} ({faces}) has been replaced."
}
