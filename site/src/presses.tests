import test_tabs { css, open_blank_tab, wait }
import ./player { open_game, text_of }

with test_tabs

test "a finger starts a pour as it lifts, and turns the die once, as it comes down" {
  set_time_limit(120s)
  tab = open_blank_tab()
  tab.add_touch_screen()
  tab.visit("/")
  tab.finger_down(css(".alcove"), 100.0, 100.0)
  expect text_of(tab, "#pour") == "Pour"
  tab.finger_up()
  expect text_of(tab, "#pour") == "Turn the die"
  wait(500ms)
  tab.finger_down(css("#pour"), 20.0, 20.0)
  expect text_of(tab, ".caption") == "to pour on face 2"
  tab.finger_up()
  expect text_of(tab, ".caption") == "to pour on face 2"
}

test "Space pours after the help has been opened with the mouse and closed with Escape" {
  tab = open_game()
  tab.click("How to play")
  tab.press("escape")
  tab.press("space")
  expect text_of(tab, "#pour") == "Turn the die"
}
