// Starting over, by New game or from the finale.
import widgets/dialog
import ./game
import ./saves

pub action ask() {
  skip if running

  // If another tab's circle turns out to be at stake, the player is asked about that one.
  loop {
    at_stake = saves.progress.circle()
    if game.has_circle_to_lose(at_stake) and not await agrees_to_give_up() { return }
    if game.begin_anew(at_stake) { break }
  }

  Window.focus("pour")

  // On a phone, the page scrolls to whatever gets the focus, so this has to come after all of that.
  await next_draw()
  Window.scroll("html", 0, 0)
}

fn agrees_to_give_up() -> Bool {
  await dialog.confirm(
    "Give up this circle?",
    detail: "The dice that you’ve poured will be cleared away, and you’ll get two new rivals.",
    accept: "Give it up",
    decline: "Keep it",
    is_destructive: true,
  )
}
