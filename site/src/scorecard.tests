import test_tabs
import ./player { open_game, pour, resume_game, set_save, strongest_ever, text_of }
import ./sample_games { finished_save, save_of, whole_game }

with test_tabs

test "the twelfth die sets the record for strength, and the eleventh doesn't" {
  set_time_limit(120s)
  tab = resume_game(10)
  pour(tab, [0, 3, 3, 5, 5])
  expect text_of(tab, ".scorecard div") == "Pours 1 Hints 0 Longest ever 11 Strongest ever –"
  tab.click("Widen the circle")
  pour(tab, [1, 4, 4, 4, 4])
  expect text_of(tab, ".scorecard dd") == "2 0 12 32"
}

test "a finished circle in an older save counts, even if it's given up at once" {
  tab = open_game()
  set_save(tab, finished_save(has_places: each(true, false)))
  tab.reload()
  expect strongest_ever(tab) == "32"
  tab.click(each("New game", "Play again with new rivals"))
  tab.click("Give it up")
  tab.reload()
  expect text_of(tab, ".vacant b") == "Honey" and strongest_ever(tab) == "32"
}

test "a weaker circle leaves the record alone" {
  tab = open_game()
  set_save(tab, save_of(whole_game[..11], strongest_circle: 33))
  pour(tab, [1, 4, 4, 4, 4])
  expect text_of(tab, ".strength") == "strength 32" and strongest_ever(tab) == "33"
}
