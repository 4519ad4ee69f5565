import test_tabs { css }
import ./player { resume_game, save_in, set_save, text_of }
import ./sample_games { saved_game }

with test_tabs

test "seven dice whose save was erased are asked about, and can be kept" {
  tab = resume_game(7)
  seven = text_of(tab, ".seat")
  set_save(tab, none)
  tab.click("New game")
  expect tab.is_visible("Give up this circle?")
  tab.click("Keep it")
  expect text_of(tab, ".seat") == seven
}

test "starting over asks exactly when the table or the save has a poured die" {
  set_time_limit(120s)
  (on_table, control) =
    each((2, "New game"), (3, "New game"), (12, "New game"), (12, "Play again with new rivals"))
  in_save = each(0, 2, 3)
  tab = resume_game(on_table)
  save: Text? = if in_save == 0 { none } else { saved_game(in_save) }
  set_save(tab, save, is_heard: each(true, false))
  tab.click(control)

  dice = max(on_table, in_save)
  expect tab.is_visible("Give up this circle?") == (dice > 2)
  if dice > 2 {
    tab.click("Keep it")
    expect save_in(tab) == save
  }

  expect tab.count(css(".seat:not(.vacant)")) == dice
}
