// Tells the player that another tab has taken dice off the table, or that the save couldn't be
// read.
import icons { Icon }
import ./in_play
import ./presses

pub view Notice() {
  // A screen reader announces nothing from a hidden tab, so the words are put in afresh when the
  // tab comes back.
  var visibility_changes = 0

  task count_visibility_changes {
    loop {
      await Window.wait_for(["visibilitychange"])
      @visibility_changes += 1
    }
  }

  // On a phone, the player may have scrolled down to the circle.
  task come_into_view {
    run while in_play.now.loss is not none
    restart on in_play.now.loss

    Window.scroll_into_view("notice")
  }

  // A screen reader is surest to announce an alert that was on the page before its words were.
  <div id="notice" class="notice" role="alert">
    if in_play.now.loss is some(loss) {
      <p key={(loss, @visibility_changes)}>
        match loss {
          :unreadable_save => "Your saved game couldn't be read, so this is a new one."
          :to_another_tab(taken) => if taken.is_another_game {
            "Another tab began a different game, so this circle was cleared away."
          } else {
            "Another tab got there first, so your {taken.oldest.name()} "
            <span>"({taken.oldest.die.sorted().spelled()})"</span>
            " has been replaced."
          }
        }
      </p>
      <button
        class="ghost icon"
        aria-label="Dismiss"
        on.click={
          in_play.dismiss_loss()
          presses.return_focus(event)
        }
      >
        <Icon name={icons.x}/>
      </button>
    }
  </div>
}
