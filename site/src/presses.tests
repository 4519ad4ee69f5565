import test_tabs { css, open_blank_tab, wait }
import ./player { resume_game, text_of }

with test_tabs

test "a finger starts a pour as it lifts, and turns the die once, as it comes down" {
  set_time_limit(120s)
  tab = open_blank_tab()
  tab.add_touch_screen()
  tab.visit("/")
  tab.finger_down(css(".alcove"), 100.0, 100.0)
  expect text_of(tab, "#pour") == "Pour"
  tab.finger_up()
  expect text_of(tab, "#pour") == "Turn the die"
  wait(500ms)
  tab.finger_down(css("#pour"), 20.0, 20.0)
  expect text_of(tab, ".caption") == "to pour on face 2"
  tab.finger_up()
  expect text_of(tab, ".caption") == "to pour on face 2"
}

// The control that opens each dialog, and the button that closes it.
const dialogs: List<(Text, Text)> = [
  ("How to play", "Got it"),
  ("Honey: 3 3 3 4 4 4", "Back to the funnel"),
  ("New game", "Keep it"),
]

test "Space pours after any dialog that a mouse opened, however it was closed" {
  (opener, closer) = dialogs[each(0..dialogs.size)]
  tab = resume_game(3)
  tab.click(opener)
  match each("click", "space", "enter", "escape") {
    "click" => tab.click(closer)
    key => tab.press_in(closer, key)
  }

  expect text_of(tab, "#pour") == "Pour"
  tab.press("space")
  expect text_of(tab, "#pour") == "Turn the die"
}

test "Space pours after a click outside a dialog" {
  set_time_limit(120s)
  tab = resume_game(3)
  tab.click(each("How to play", "Honey: 3 3 3 4 4 4"))
  tab.point_at(css("dialog"), -20.0, 20.0)
  tab.pointer_down()
  tab.pointer_up()
  tab.press("space")
  expect text_of(tab, "#pour") == "Turn the die"
}

test "a dialog that the keyboard opened and closed gives the focus back to its control" {
  (opener, closer) = dialogs[each(0..dialogs.size)]
  tab = resume_game(3)
  tab.click("Gentle")
  tab.press_in(opener, "enter")
  tab.press_in(closer, each("space", "enter", "escape"))
  expect tab.is_focused(opener)
}
