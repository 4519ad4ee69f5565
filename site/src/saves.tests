import test_tabs { css, wait }
import ./player {
  let_pips_land, open_game, pips_left, pour, race, resume_game, save_in, set_save, text_of,
}
import ./sample_games { save_of, saved_game, whole_game }

with test_tabs

test "a circle is kept as soon as it closes, with the pours and hints that it took" {
  tab = open_game()
  expect text_of(tab, ".scorecard dd") == "0 0 – –"
  tab.click("Hint")
  tab.press("space")
  tab.click("Stop pouring")
  pour(tab, [3, 3, 3, 4, 4])
  tab.reload()
  expect text_of(tab, ".seat b") == "Sky Honey Ruby Mint"
  expect text_of(tab, ".scorecard dd") == "2 1 3 –"
}

// In 4.9 seconds these paces make 6, 9, 14 and 15 whole beats, and the first pip lands on the
// third.
test "the pace sets how fast the pips fall, and is kept" {
  for (pace, dice, left) in [
    ("Gentle", 2, 17), ("Steady", 2, 14), ("Steady", 7, 9), ("Brisk", 2, 8),
  ] {
    tab = resume_game(dice)
    tab.click(pace)
    tab.reload()
    tab.press("space")
    wait(4900ms)
    expect pips_left(tab) == left
    tab.close()
  }
}

test "two tabs can pour at once, and both follow the one that closes the circle" {
  set_time_limit(120s)
  (first, second) = (open_game(), open_game())
  second.press("space")
  let_pips_land(second, 1)
  first.press("space")
  first.press("escape")
  expect pips_left(second) == 20

  pour(first, [3, 3, 3, 4, 4])
  expect text_of(first, ".brief h2") == "You’ve closed a circle of 3!"
  expect text_of(second, ".vacant b") == "Mint" and pips_left(second) == 21
  expect text_of(second, ".scorecard dd") == "3 0 3 –"
}

test "a saved die with too many pips never reaches the table" {
  tab = open_game()
  set_save(tab, save_of([[9, 9, 9, 9, 9, 9], [1, 2, 3, 4, 5, 6]]))
  tab.reload()
  expect text_of(tab, ".seat span") == "2 2 2 3 6 6 1 1 4 5 5 5 ? ? ? ? ? ?"
}

test "the game goes on when nothing can be saved" {
  tab = open_game()
  tab.set_storage_full(true)
  pour(tab, [3, 3, 3, 4, 4])
  tab.press("space")
  expect text_of(tab, ".vacant b") == "Mint"
}

// In play, Mint would have had to go between Ruby and Sky.
test "a circle comes back whole, though the rule would have opened it somewhere else" {
  tab = open_game()
  dice = whole_game[..3] + [[3, 3, 3, 3, 4, 5]]
  set_save(tab, save_of(dice, order: "ruby sky honey mint"))
  tab.reload()
  expect text_of(tab, ".seat b") == "Ruby Sky Honey Mint Lilac"
}

test "an old save gets its places when its next circle closes" {
  tab = resume_game(3)
  pour(tab, [2, 2, 2, 5, 5])
  saved = save_in(tab) else panic("it was saved")
  expect saved.contains(`"order":["sky","honey","ruby","mint"]`)
}

test "a die that couldn't be saved isn't taken away by a hint in another tab" {
  set_time_limit(120s)
  (first, second) = (resume_game(3), open_game())
  first.set_storage_full(true)
  pour(first, [2, 2, 2, 5, 5])
  if each(false, true) { first.click("Widen the circle") }
  first.set_storage_full(false)
  second.click("Hint")
  expect text_of(second, ".vacant b") == "Mint"
  expect first.count(css(".seat:not(.vacant)")) == 4
}

test "a save that's spoiled, erased or set back takes no dice off the table" {
  tab = resume_game(3)
  set_save(tab, each<Text?>("nonsense", none, saved_game(2)))
  expect text_of(tab, ".seat b") == "Sky Honey Ruby Mint"
  pour(tab, [2, 2, 2, 5, 5])
  tab.reload()
  expect text_of(tab, ".vacant b") == "Lilac"
}

test "a new game in one tab begins in the other too" {
  (first, second) = (resume_game(4), open_game())
  first.click("New game")
  first.click("Give it up")
  expect text_of(second, ".vacant b") == "Honey"
  expect text_of(second, ".seat span") == text_of(first, ".seat span")
}

test "a tab that missed a longer circle takes it up, and doesn't save its own over it" {
  tab = open_game()
  race(tab, [3, 3, 3, 4, 4], saved_game(7))
  if each(true, false) { tab.reload() }
  expect text_of(tab, ".vacant b") == "Rose"
}

test "a save whose counts can go no higher can still be played" {
  tab = open_game()
  set_save(tab, save_of([], pours: 72057594037927936, hints: 72057594037927936))
  tab.click("Hint")
  pour(tab, [3, 3, 3, 4, 4])
  expect text_of(tab, ".scorecard dd") == "72057594037927936 72057594037927936 3 –"
}
