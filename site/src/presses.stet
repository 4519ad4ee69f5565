// Turns keys, clicks and touches into the game's one kind of press.
import ./game

// During a pour, timing is the game, so a pointer acts as it goes down. At other times it waits for
// the click, so that a finger that's only scrolling starts nothing.
var has_pointer_acted = false

pub fn pointer_down(event: PointerEvent) {
  @has_pointer_acted = event.button == 0 and game.phase is :pouring | :setting
  if @has_pointer_acted { game.press() }
}

// A click with no count had no pointer, and comes from assistive technology.
pub fn click(event: PointerEvent) {
  if event.click_count == 0 or not @has_pointer_acted { game.press() }
}

pub fn key_down(event: KeyEvent) {
  event.prevent_default()
  if not event.repeat { game.press() }
}

// Someone who has clicked Hint and then presses Space means to pour, and not to get another hint.
pub fn return_focus(event: PointerEvent) {
  is_mouse = event.click_count > 0 and not event.touch
  if is_mouse and game.standing is :playing(_) { Window.focus("pour") }
}
