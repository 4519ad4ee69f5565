// Tabs that pour dice again at the same time.
import test_tabs { BrowserTab, becomes_true, css, wait }
import ./player {
  choose_to_pour_again, dice_on, finished_save, open_game, pips_left, pour, resume_game, save_with,
  strongest_ever, text_of, turn_after_each,
}

with test_tabs

fn notice(tab: BrowserTab) -> Text { text_of(tab, "[role=alert] p") }

fn mint_and_rose(tab: BrowserTab) -> Text { text_of(tab, "#seat-mint span, #seat-rose span") }

// Another tab saves Rose for 40, unheard, while this one pours Mint.
fn race_rose(tab: BrowserTab, mint: [Int; 5]) {
  choose_to_pour_again(tab, "Mint")
  tab.press("space")
  tab.store(:local, "progress", save_with(:rose, [0, 4, 4, 4, 4, 5]), is_heard: false)
  turn_after_each(tab, mint)
  expect becomes_true(5s, () => text_of(tab, ".strength") != "strength 32")
  wait(1s)
}

test "of two circles that are as strong, the one that was saved first wins" {
  set_time_limit(120s)
  tab = resume_game(12)
  race_rose(tab, [2, 2, 2, 3, 3])
  expect notice(tab) == "Another tab got there first, so your Mint (2 2 2 3 3 9) has been replaced."
  if each(false, true) { tab.reload() }
  expect tab.is_visible("Play again with new rivals")
  expect mint_and_rose(tab) == "2 2 2 5 5 5 0 4 4 4 4 5" and strongest_ever(tab) == "40"
}

test "a stronger circle wins in both tabs, and isn't mixed with the other" {
  set_time_limit(120s)
  (tab, other) = (resume_game(12), open_game())
  race_rose(tab, [3, 3, 3, 3, 3])
  expect text_of(tab, ".brief h2") == "Stronger: from 32 to 44!" and notice(tab) == ""
  for each_tab in [tab, other, open_game()] {
    expect mint_and_rose(each_tab) == "3 3 3 3 3 6 2 2 3 4 5 5"
    expect text_of(each_tab, ".strength") == "strength 44"
  }
}

test "a tab that takes up a save drops the die that it was pouring again" {
  set_time_limit(120s)
  (first, second) = (resume_game(12), open_game())
  choose_to_pour_again(first, "Mint")
  choose_to_pour_again(second, "Rose")
  first.click("Hint")
  second.press("space")
  if each(false, true) { first.press("space") }
  turn_after_each(second, [0, 4, 4, 4, 4])
  expect becomes_true(5s, () => first.is_visible("Play again with new rivals"))
  expect notice(first)
    == "Another tab got there first, so your Rose (2 2 3 4 5 5) has been replaced."
  wait(10s)
  expect dice_on(first) == dice_on(second) and mint_and_rose(first) == "2 2 2 5 5 5 0 4 4 4 4 5"

  choose_to_pour_again(first, "Mint")
  expect pips_left(first) == 21 and first.count(css(".forecast")) == 0
  expect text_of(first, ".brief p").contains("Strength to pass: 40.")
}

test "another tab's hint, or a save of the same circle, leaves a plan and a verdict alone" {
  set_time_limit(120s)
  (first, second) = (resume_game(12), open_game())
  choose_to_pour_again(first, "Mint")
  first.click("Plan it first")
  choose_to_pour_again(second, "Rose")
  second.click("Hint")
  first.store(:local, "progress", finished_save(true))
  expect text_of(first, ".tray span") == "2 2 2 5 5 5"

  pour(first, [3, 3, 3, 3, 3])
  choose_to_pour_again(second, "Rose")
  second.click("Hint")
  expect text_of(first, ".brief h2") == "Stronger: from 32 to 44!"
}

test "a save that's set back or erased leaves the stronger circle, which is saved with the next" {
  set_time_limit(120s)
  tab = open_game()
  tab.store(:local, "progress", save_with(:mint, [3, 3, 3, 3, 3, 6]))
  choose_to_pour_again(tab, "Jade")
  tab.store(:local, "progress", each<Text?>(finished_save(false), none))
  pour(tab, [0, 4, 4, 4, 4])
  tab.reload()
  expect text_of(tab, ".strength") == "strength 56"
}

test "a new game asks again if another tab has made the circle stronger meanwhile" {
  tab = resume_game(12)
  choose_to_pour_again(tab, "Mint")
  tab.click("New game")
  tab.store(:local, "progress", save_with(:rose, [0, 4, 4, 4, 4, 5]), is_heard: false)
  tab.click("Give it up")
  expect text_of(tab, ".strength") == "strength 40"
  tab.click("Give it up")
  expect dice_on(tab).size == 2 and strongest_ever(tab) == "40"
}
