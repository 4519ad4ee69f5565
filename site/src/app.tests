import test_tabs
import ./player { choose_to_pour_again, open_game, resume_game, strongest_ever }

with test_tabs

test "pressing things at random breaks nothing" {
  set_time_limit(120s)
  open_game().run_random_steps(60)
}

test "pressing things at random while pouring a die again breaks nothing, and keeps the record" {
  set_time_limit(120s)
  tab = resume_game(12)
  choose_to_pour_again(tab, "Mint")
  tab.run_random_steps(40)
  tab.reload()
  expect strongest_ever(tab).to_int() is some(record) and record >= 32
}
