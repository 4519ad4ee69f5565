import test_tabs { css }
import ./player { choose_to_pour_again, open_game, resume_game, strongest_ever }

with test_tabs

test "the page fits a phone, a tablet and a laptop, with its button in sight" {
  set_time_limit(120s)
  tab = resume_game(11)
  for (width, height) in [(340, 640), (768, 1024), (1030, 768), (1366, 660)] {
    tab.resize(width, height)
    expect not tab.overflows_horizontally(css("html"))
    expect tab.bounding_box(css(".ring")).width > 240.0
    button = tab.bounding_box(css("#pour"))
    expect button.y + button.height < F64(height)
  }
}

test "pressing things at random breaks nothing" {
  set_time_limit(120s)
  open_game().run_random_steps(60)
}

test "pressing things at random while pouring a die again breaks nothing, and keeps the record" {
  set_time_limit(120s)
  tab = resume_game(12)
  choose_to_pour_again(tab, "Mint")
  tab.run_random_steps(40)
  tab.reload()
  expect strongest_ever(tab).to_int() is some(record) and record >= 32
}
