import test_tabs { css, open_blank_tab, wait }
import ./player { open_game, pips_left, resume_game, text_of }

with test_tabs

test "a finger starts a pour as it lifts, and turns the die once, as it comes down" {
  set_time_limit(120s)
  tab = open_blank_tab()
  tab.add_touch_screen()
  tab.visit("/")
  tab.finger_down(css(".alcove"), 100.0, 100.0)
  expect text_of(tab, "#pour") == "Pour"
  tab.finger_up()
  expect text_of(tab, "#pour") == "Turn the die"
  wait(500ms)
  tab.finger_down(css("#pour"), 20.0, 20.0)
  expect text_of(tab, ".caption") == "to pour on face 2"
  tab.finger_up()
  expect text_of(tab, ".caption") == "to pour on face 2"
}

test "a key that's held down counts as one press" {
  tab = open_game()
  tab.key_down("space")
  for _ in 0..3 { tab.key_repeat("space") }
  tab.key_up("space")
  expect text_of(tab, "#pour") == "Turn the die" and text_of(tab, ".caption") == "to pour on face 1"
}

test "Space works a button that was reached by keyboard, and doesn't pour" {
  tab = open_game()
  tab.press_in("Plan it first", "space")
  wait(3s)
  expect pips_left(tab) == 21 and text_of(tab, ".tray span") == "1 2 3 4 5 6"
}

// The control that opens each dialog, and the button that closes it.
const dialogs: List<(Text, Text)> = [
  ("How to play", "Got it"),
  ("Honey: 3 3 3 4 4 4", "Back to the funnel"),
  ("New game", "Keep it"),
]

test "Space pours after any dialog that a mouse opened, however it was closed" {
  (opener, closer) = dialogs[each(0..dialogs.size)]
  tab = resume_game(3)
  tab.click(opener)
  match each("click", "space", "enter", "escape") {
    "click" => tab.click(closer)
    key => tab.press_in(closer, key)
  }

  expect text_of(tab, "#pour") == "Pour"
  tab.press("space")
  expect text_of(tab, "#pour") == "Turn the die"
  wait(1700ms)
  expect pips_left(tab) == 20
}

test "Space pours after a click outside a dialog" {
  set_time_limit(120s)
  tab = resume_game(3)
  tab.click(each("How to play", "Honey: 3 3 3 4 4 4"))
  tab.point_at(css("dialog"), -20.0, 20.0)
  tab.pointer_down()
  tab.pointer_up()
  tab.press("space")
  expect text_of(tab, "#pour") == "Turn the die"
}

test "a dialog that the keyboard opened and closed gives the focus back to its control" {
  (opener, closer) = dialogs[each(0..dialogs.size)]
  tab = resume_game(3)
  tab.click("Gentle")
  tab.press_in(opener, "enter")
  tab.press_in(closer, each("space", "enter", "escape"))
  expect tab.is_focused(opener)
}

test "nothing pours behind the help" {
  tab = open_game()
  tab.click("How to play")
  expect tab.is_visible("Got it")
  tab.press("space")
  expect not tab.is_visible("Got it") and text_of(tab, "#pour") == "Pour"
}
