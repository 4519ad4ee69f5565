import test_tabs { becomes_true }
import ./player { choose_to_pour_again, open_game, resume_game, strongest_ever, text_of }

with test_tabs

test "the steps in README.md close a first circle" {
  tab = open_game()
  tab.click("Gentle")
  tab.press("space")
  for pips in [3, 3, 3, 4, 4] {
    expect becomes_true(10s, () => text_of(tab, ".face-up") == "{pips}")
    tab.press("space")
  }

  expect becomes_true(2s, () => tab.is_visible("Widen the circle"))
  expect text_of(tab, ".brief h2") == "You’ve closed a circle of 3!"
  expect text_of(tab, ".brief p") == "It beats Ruby 21–12, and loses to Sky 12–21."
}

test "pressing things at random breaks nothing" {
  set_time_limit(120s)
  open_game().run_random_steps(60)
}

test "pressing things at random while pouring a die again breaks nothing, and keeps the record" {
  set_time_limit(120s)
  tab = resume_game(12)
  choose_to_pour_again(tab, "Mint")
  tab.run_random_steps(40)
  tab.reload()
  expect strongest_ever(tab).to_int() is some(record) and record >= 32
}
