// What a reload brings back. crashes.tests, unreadable.tests and tabs.tests have the harder cases.
import test_tabs
import ./player { open_game, pour, resume_game, save_in, set_save, text_of }
import ./sample_games { save_of, whole_game }

with test_tabs

test "a circle is kept as soon as it closes, with the pours and hints that it took" {
  tab = open_game()
  expect text_of(tab, ".scorecard dd") == "0 0 – –"
  tab.click("Hint")
  tab.press("space")
  tab.click("Stop pouring")
  pour(tab, [3, 3, 3, 4, 4])
  tab.reload()
  expect text_of(tab, ".seat b") == "Sky Honey Ruby Mint"
  expect text_of(tab, ".scorecard dd") == "2 1 3 –"
}

test "the game goes on when nothing can be saved" {
  tab = open_game()
  tab.set_storage_full(true)
  pour(tab, [3, 3, 3, 4, 4])
  tab.press("space")
  expect text_of(tab, ".vacant b") == "Mint"
}

// In play, Mint would have had to go between Ruby and Sky.
test "a circle comes back whole, though the rule would have opened it somewhere else" {
  tab = open_game()
  dice = whole_game[..3] + [[3, 3, 3, 3, 4, 5]]
  set_save(tab, save_of(dice, order: "ruby sky honey mint"))
  tab.reload()
  expect text_of(tab, ".seat b") == "Ruby Sky Honey Mint Lilac"
}

test "an old save gets its places when its next circle closes" {
  tab = resume_game(3)
  pour(tab, [2, 2, 2, 5, 5])
  saved = save_in(tab) else panic("it was saved")
  expect saved.contains(`"order":["sky","honey","ruby","mint"]`)
}

test "a save whose counts can go no higher can still be played" {
  tab = open_game()
  set_save(tab, save_of([], pours: 72057594037927936, hints: 72057594037927936))
  tab.click("Hint")
  pour(tab, [3, 3, 3, 4, 4])
  expect text_of(tab, ".scorecard dd") == "72057594037927936 72057594037927936 3 –"
}
