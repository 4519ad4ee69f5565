import test_tabs
import ./player { open_game, text_of }

with test_tabs

test "sound that's turned off stays off" {
  tab = open_game()
  expect tab.attribute("Sound", "aria-pressed") == "true"
  tab.click("Sound")
  tab.reload()
  expect tab.attribute("Sound", "aria-pressed") == "false"
}

test "nothing pours behind the help" {
  tab = open_game()
  tab.click("How to play")
  expect tab.is_visible("Got it")
  tab.press("space")
  expect not tab.is_visible("Got it") and text_of(tab, "#pour") == "Pour"
}
