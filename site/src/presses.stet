// Turns keys, clicks and touches into the game's one kind of press.
import ./game

// During a pour, timing is the game, so a pointer acts as it goes down. At other times it waits for
// the click, so that a finger that's only scrolling starts nothing.
var has_pointer_acted = false

// A key that works a button also clicks it.
var was_last_click_by_mouse = false

pub fn pointer_down(event: PointerEvent) {
  @has_pointer_acted = event.button == 0 and game.phase is :pouring | :setting
  if @has_pointer_acted { game.press() }
}

// A click with no count had no pointer, and comes from assistive technology.
pub fn click(event: PointerEvent) {
  if event.click_count == 0 or not @has_pointer_acted { game.press() }
}

pub fn key_down(event: KeyEvent) {
  event.prevent_default()
  if not event.repeat { game.press() }
}

// Someone who has clicked Hint and then presses Space means to pour, and not to get another hint.
pub fn return_focus(event: PointerEvent) {
  if is_mouse(event) { focus_pour() }
}

pub fn note_click(event: PointerEvent) { @was_last_click_by_mouse = is_mouse(event) }

// A dialog gives the focus back to the control that opened it, where Space would open it again.
pub fn leave_dialog() {
  if @was_last_click_by_mouse { focus_pour() }
}

fn is_mouse(event: PointerEvent) -> Bool { event.click_count > 0 and not event.touch }

fn focus_pour() {
  if game.standing is :playing(_) { Window.focus("pour") }
}
