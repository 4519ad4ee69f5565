// Tabs that pour dice again at the same time.
import test_tabs { BrowserTab, becomes_true, css, wait }
import ./player {
  choose_to_pour_again, dice_on, is_at_finale, notice, open_game, pips_left, pour, race,
  resume_game, set_save, strongest_ever, text_of, turn_after_each,
}
import ./sample_games {
  finished_order, finished_save, save_of, saved_game, stronger_save, whole_game,
}

with test_tabs

fn rose_for_40() -> Text { stronger_save(:rose, [0, 4, 4, 4, 4, 5]) }

fn ruby_for_36() -> Text { stronger_save(:ruby, [1, 2, 2, 2, 7, 7]) }

fn mint_and_rose(tab: BrowserTab) -> Text { text_of(tab, "#seat-mint span, #seat-rose span") }

test "of two circles that are as strong, the one that was saved first wins" {
  set_time_limit(120s)
  tab = resume_game(12)
  choose_to_pour_again(tab, "Mint")
  race(tab, [2, 2, 2, 3, 3], rose_for_40())
  expect notice(tab) == "Another tab got there first, so your Mint (2 2 2 3 3 9) has been replaced."
  if each(false, true) { tab.reload() }
  expect is_at_finale(tab)
  expect mint_and_rose(tab) == "2 2 2 5 5 5 0 4 4 4 4 5" and strongest_ever(tab) == "40"
}

test "a stronger circle wins in both tabs, and isn't mixed with the other" {
  set_time_limit(120s)
  (tab, other) = (resume_game(12), open_game())
  choose_to_pour_again(tab, "Mint")
  race(tab, [3, 3, 3, 3, 3], rose_for_40())
  expect text_of(tab, ".brief h2") == "Stronger: from 32 to 44!" and notice(tab) == ""
  for each_tab in [tab, other, open_game()] {
    expect mint_and_rose(each_tab) == "3 3 3 3 3 6 2 2 3 4 5 5"
    expect text_of(each_tab, ".strength") == "strength 44"
  }
}

test "a tab that takes up a save drops the die that it was pouring again" {
  set_time_limit(120s)
  (first, second) = (resume_game(12), open_game())
  choose_to_pour_again(first, "Mint")
  choose_to_pour_again(second, "Rose")
  first.click("Hint")
  second.press("space")
  if each(false, true) { first.press("space") }
  turn_after_each(second, [0, 4, 4, 4, 4])
  expect becomes_true(5s, () => is_at_finale(first))
  expect notice(first)
    == "Another tab got there first, so your Rose (2 2 3 4 5 5) has been replaced."
  wait(10s)
  expect dice_on(first) == dice_on(second) and mint_and_rose(first) == "2 2 2 5 5 5 0 4 4 4 4 5"

  choose_to_pour_again(first, "Mint")
  expect pips_left(first) == 21 and first.count(css(".forecast")) == 0
  expect text_of(first, ".brief p").contains("Strength to pass: 40.")
}

test "another tab's hint, or a save of the same circle, leaves a plan and a verdict alone" {
  set_time_limit(120s)
  (first, second) = (resume_game(12), open_game())
  choose_to_pour_again(first, "Mint")
  first.click("Plan it first")
  choose_to_pour_again(second, "Rose")
  second.click("Hint")
  set_save(first, finished_save())
  expect text_of(first, ".tray span") == "2 2 2 5 5 5"

  pour(first, [3, 3, 3, 3, 3])
  choose_to_pour_again(second, "Rose")
  second.click("Hint")
  expect text_of(first, ".brief h2") == "Stronger: from 32 to 44!"
}

test "a save that's set back or erased leaves the stronger circle, which is saved with the next" {
  set_time_limit(120s)
  tab = open_game()
  set_save(tab, stronger_save(:mint, [3, 3, 3, 3, 3, 6]))
  choose_to_pour_again(tab, "Jade")
  set_save(tab, each<Text?>(finished_save(has_places: false), none))
  pour(tab, [0, 4, 4, 4, 4])
  tab.reload()
  expect text_of(tab, ".strength") == "strength 56"
}

fn ruby_and_sky(tab: BrowserTab) -> Text { text_of(tab, "#seat-ruby span, #seat-sky span") }

test "tabs take turns at Ruby and Sky in one game, and only a poured one brings a notice" {
  set_time_limit(120s)
  (first, second) = (resume_game(12), open_game())
  choose_to_pour_again(first, "Ruby")
  pour(first, [0, 2, 2, 3, 7])
  choose_to_pour_again(second, "Sky")
  pour(second, [0, 1, 2, 6, 6])
  for tab in [first, second] {
    expect ruby_and_sky(tab) == "0 2 2 3 7 7 0 1 2 6 6 6" and notice(tab) == ""
  }

  if each(false, true) { second.reload() }
  choose_to_pour_again(first, "Ruby")
  pour(first, [2, 2, 3, 3, 3])
  expect dice_on(first) == dice_on(second) and notice(first) == ""
  expect notice(second)
    == "Another tab got there first, so your Ruby (0 2 2 3 7 7) has been replaced."
}

test "a new Ruby that another tab's circle outdoes gives way to the dealt one, with a notice" {
  set_time_limit(120s)
  tab = resume_game(12)
  choose_to_pour_again(tab, "Ruby")
  race(tab, [1, 2, 2, 2, 7], rose_for_40())
  expect text_of(tab, ".strength") == "strength 40"
  expect notice(tab) == "Another tab got there first, so your Ruby (1 2 2 2 7 7) has been replaced."
  expect ruby_and_sky(tab) == "2 2 2 3 6 6 1 1 4 5 5 5"
}

test "a stronger circle is saved over one with a new Ruby, and isn't mixed with it" {
  set_time_limit(120s)
  tab = resume_game(12)
  choose_to_pour_again(tab, "Mint")
  race(tab, [3, 3, 3, 3, 3], ruby_for_36())
  for each_tab in [tab, open_game()] {
    expect text_of(each_tab, ".strength") == "strength 44" and notice(each_tab) == ""
    expect ruby_and_sky(each_tab) == "2 2 2 3 6 6 1 1 4 5 5 5"
  }
}

test "a shorter circle takes up a new Ruby without a notice, and keeps it if the save is set back" {
  tab = resume_game(each(2, 7))
  set_save(tab, ruby_for_36())
  for save in [finished_save(), saved_game(7), saved_game(2)] {
    set_save(tab, save)
    expect ruby_and_sky(tab) == "1 2 2 2 7 7 1 1 4 5 5 5" and notice(tab) == ""
  }
}

test "a new game after a new Ruby begins in both tabs, with the rivals that it was dealt" {
  (first, second) = (open_game(), open_game())
  set_save(first, ruby_for_36())
  first.click("Play again with new rivals")
  first.click("Give it up")
  expect dice_on(first).size == 2 and dice_on(first) == dice_on(second)
  expect notice(second) == "Another tab began a different game, so this circle was cleared away."
  expect strongest_ever(second) == "36"
}

test "a tab on an older build forgets how Ruby was dealt, but no die is lost and play goes on" {
  set_time_limit(120s)
  tab = open_game()
  set_save(tab, stronger_save(:ruby, [0, 2, 2, 3, 7, 7]))
  twelve = dice_on(tab)
  var dice = whole_game
  dice[0] = [0, 2, 2, 3, 7, 7]
  set_save(tab, save_of(dice, order: finished_order, longest_circle: 12, strongest_circle: 33))
  expect dice_on(tab) == twelve
  choose_to_pour_again(tab, "Ruby")
  pour(tab, [2, 2, 3, 3, 3])
  tab.reload()
  expect text_of(tab, ".strength") == "strength 36"
}
