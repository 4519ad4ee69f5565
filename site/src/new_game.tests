// Starting over, by New game or from the finale. tabs.tests has what the other tabs then do.
import test_tabs { css }
import ./player {
  choose_to_pour_again, dice_on, notice, open_game, pour, resume_game, save_in, set_save,
  strongest_ever, text_of,
}
import ./sample_games { other_game, save_of, saved_game, stronger_save }

with test_tabs

test "starting over asks exactly when the table or the save has a poured die" {
  set_time_limit(120s)
  (on_table, control) = each(
    (2, "New game"),
    (3, "New game"),
    (7, "New game"),
    (12, "New game"),
    (12, "Play again with new rivals"),
  )
  in_save = each(0, 2, 3)
  tab = resume_game(on_table)
  seats = text_of(tab, ".seat")
  save: Text? = if in_save == 0 { none } else { saved_game(in_save) }
  set_save(tab, save, is_heard: each(true, false))
  tab.click(control)

  dice = max(on_table, in_save)
  expect tab.is_visible("Give up this circle?") == (dice > 2)
  if dice > 2 {
    tab.click("Keep it")
    expect save_in(tab) == save
    if on_table >= in_save { expect text_of(tab, ".seat") == seats }
  }

  expect tab.count(css(".seat:not(.vacant)")) == dice
}

test "a new game asks before it clears a circle away, and keeps the record" {
  tab = open_game()
  pour(tab, [3, 3, 3, 4, 4])
  tab.click("New game")
  tab.click("Keep it")
  expect tab.count(css(".vacant")) == 0
  tab.click("New game")
  tab.click("Give it up")
  expect text_of(tab, ".vacant b") == "Honey" and text_of(tab, ".scorecard dd") == "0 0 3 –"

  rivals = text_of(tab, ".seat span")
  expect not rivals.starts_with("2 2 2 3 6 6 1 1 4 5 5 5")
  tab.reload()
  expect text_of(tab, ".seat span") == rivals
}

test "a finished circle stays until the player gives it up" {
  tab = resume_game(12)
  twelve = text_of(tab, ".seat")
  tab.press("space")
  tab.click(each("New game", "Play again with new rivals"))
  expect tab.is_visible("Give up this circle?")
  if each(false, true) { tab.press("escape") } else { tab.click("Keep it") }
  expect text_of(tab, ".seat") == twelve
  tab.reload()
  expect text_of(tab, ".seat") == twelve

  tab.click("Play again with new rivals")
  tab.click("Give it up")
  expect text_of(tab, ".seat b") == "Ruby Sky Honey"
  expect text_of(tab, ".notice") == ""
  expect not text_of(tab, ".seat span").starts_with("2 2 2 3 6 6 1 1 4 5 5 5")
  tab.press("space")
  expect text_of(tab, "#pour") == "Turn the die"
}

test "Space pours once a new game has been agreed to" {
  tab = resume_game(4)
  tab.click("New game")
  tab.click("Give it up")
  tab.press("space")
  expect text_of(tab, "#pour") == "Turn the die"
}

test "tapping Space at the question doesn't give the circle up" {
  tab = resume_game(4)
  tab.click("New game")
  for _ in 0..3 { tab.press("space") }
  expect text_of(tab, ".vacant b") == "Lilac"
}

test "New game asks about a circle that this tab hadn't heard of" {
  tab = open_game()
  set_save(tab, saved_game(7), is_heard: false)
  tab.click("New game")
  expect text_of(tab, ".vacant b") == "Rose"
  is_given_up = each(false, true)
  tab.click(if is_given_up { "Give it up" } else { "Keep it" })
  tab.reload()
  expect text_of(tab, ".vacant b") == (if is_given_up { "Honey" } else { "Rose" })
}

test "a question that was left open doesn't give up the dice that another tab has poured since" {
  (first, second) = (resume_game(3), open_game())
  first.click("New game")
  pour(second, [2, 2, 2, 5, 5])
  first.click("Give it up")
  expect second.count(css(".seat:not(.vacant)")) == 4

  // It's asked again, and this time it's about the four.
  first.click("Give it up")
  expect text_of(second, ".vacant b") == "Honey"
}

test "a new game asks again if another tab has made the circle stronger meanwhile" {
  tab = resume_game(12)
  choose_to_pour_again(tab, "Mint")
  tab.click("New game")
  set_save(tab, stronger_save(:rose, [0, 4, 4, 4, 4, 5]), is_heard: false)
  tab.click("Give it up")
  expect text_of(tab, ".strength") == "strength 40"
  tab.click("Give it up")
  expect dice_on(tab).size == 2 and strongest_ever(tab) == "40"
}

test "Play again takes up a game that another tab has already begun, and asks about that one" {
  tab = resume_game(12)
  theirs = save_of([[1, 1, 4, 5, 5, 5], [3, 3, 3, 4, 4, 4], [2, 2, 2, 3, 6, 6]])
  set_save(tab, theirs, is_heard: false)
  tab.click("Play again with new rivals")
  tab.click("Give it up")
  expect text_of(tab, ".vacant b") == "Mint"

  is_given_up = each(false, true)
  tab.click(if is_given_up { "Give it up" } else { "Keep it" })
  if each(false, true) { tab.reload() }
  expect text_of(tab, ".vacant b") == (if is_given_up { "Honey" } else { "Mint" })
}

test "Play again's question outlasts the finale, as New game's does" {
  (first, second) = (resume_game(12), open_game())
  first.click(each("New game", "Play again with new rivals"))
  second.click("New game")
  second.click("Give it up")
  rivals = text_of(second, ".seat span")
  first.click("Give it up")
  expect text_of(second, ".seat span") != rivals
  expect first.is_focused(css("#pour"))
}

test "a new game that's agreed to brings no notice, though it finds another tab's" {
  tab = resume_game(3)
  set_save(tab, save_of(other_game[..2]), is_heard: false)
  tab.click("New game")
  tab.click("Give it up")
  expect dice_on(tab).size == 2 and notice(tab) == ""
}
