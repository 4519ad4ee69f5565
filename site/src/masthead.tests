import test_tabs { BrowserTab, wait }
import ./player { blank_tab, open_game, pips_left, pour, resume_game, text_of }

with test_tabs

fn open_game_with_sound() -> BrowserTab {
  tab = blank_tab()
  tab.visit("/")
  tab
}

test "sound that's turned off stays off" {
  tab = open_game_with_sound()
  expect tab.attribute("Sound", "aria-pressed") == "true"
  tab.click("Sound")
  tab.reload()
  expect tab.attribute("Sound", "aria-pressed") == "false"
}

test "a miss and a win both play through with the sound on" {
  set_time_limit(180s)
  tab = open_game_with_sound()
  pour(tab, [0, 0, 0, 0, 0])
  tab.click("Try again")
  pour(tab, [3, 3, 3, 4, 4])
  expect text_of(tab, "#pour") == "Widen the circle"
}

test "during a pour, Sound is the masthead's only control that can be used" {
  tab = open_game()
  locked = ["Gentle", "Steady", "Brisk", "New game", "How to play"]
  expect locked.all(control => tab.is_enabled(control))
  tab.press("space")
  expect locked.all(control => tab.is_disabled(control)) and tab.is_enabled("Sound")
}

test "the pace is shared by tabs, and outlasts a new game" {
  (first, second) = (open_game(), open_game())
  expect pace_in(second) == "Steady"
  first.click("Brisk")
  expect pace_in(first) == "Brisk" and pace_in(second) == "Brisk"
  second.click("New game")
  expect pace_in(first) == "Brisk" and pace_in(second) == "Brisk"
}

fn pace_in(tab: BrowserTab) -> Text { text_of(tab, ".segmented [aria-pressed=true]") }

// In 4.9 seconds these paces make 6, 9, 14 and 15 whole beats, and the first pip lands on the
// third.
test "the pace sets how fast the pips fall, and is kept" {
  for (pace, dice, left) in [
    ("Gentle", 2, 17), ("Steady", 2, 14), ("Steady", 7, 9), ("Brisk", 2, 8),
  ] {
    tab = resume_game(dice)
    tab.click(pace)
    tab.reload()
    tab.press("space")
    wait(4900ms)
    expect pips_left(tab) == left
    tab.close()
  }
}
