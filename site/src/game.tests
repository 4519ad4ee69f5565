import test_tabs { BrowserTab, css }
import ./player { choose_to_pour_again, dice_on, pour, resume_game, set_save, text_of }
import ./sample_games { saved_game }

with test_tabs

// `prepare` runs before each control and key, since the last one may have changed the phase.
fn expect_no_die_goes(tab: BrowserTab, controls: [Text], prepare: fn()) {
  dice = dice_on(tab)
  for control in controls {
    prepare()
    tab.click(control)
    if tab.count(css("dialog")) > 0 { tab.press("escape") }
    expect dice_on(tab) == dice
  }

  for key in ["escape", "space"] {
    prepare()
    tab.press(key)
    expect dice_on(tab) == dice
  }
}

const at_rest: List<Text> = ["Steady", "How to play", "New game", "Honey: 3 3 3 4 4 4"]

fn empty_the_bench(tab: BrowserTab) {
  tab.press("escape")
  if text_of(tab, "#pour") == "Try again" { tab.press("space") }
}

fn start_a_pour(tab: BrowserTab) {
  empty_the_bench(tab)
  tab.press("space")
}

fn pour_a_miss(tab: BrowserTab) {
  if text_of(tab, "#pour") == "Try again" { return }
  empty_the_bench(tab)
  pour(tab, [0, 0, 0, 0, 0])
}

// In each test the dice have changed since the page opened, so an earlier table would show.
test "no key or control takes a die away, before, during or after a pour" {
  set_time_limit(120s)
  tab = resume_game(2)
  pour(tab, [3, 3, 3, 4, 4])
  expect_no_die_goes(tab, at_rest, () => expect_to_see(tab, "Widen the circle"))

  if each(false, true) { set_save(tab, saved_game(4)) }
  expect_no_die_goes(tab, at_rest, () => empty_the_bench(tab))
  expect_no_die_goes(tab, ["Plan it first", "Hint", "Drop the plan"], () => empty_the_bench(tab))
  expect_no_die_goes(tab, ["Stop pouring", "Turn the die"], () => start_a_pour(tab))
  expect_no_die_goes(tab, at_rest + ["Plan it first", "Hint"], () => pour_a_miss(tab))
}

test "no key or control takes a die away at the end of a game" {
  set_time_limit(120s)
  tab = resume_game(11)
  if each(true, false) {
    pour(tab, [4, 4, 4, 4, 4])
    expect_no_die_goes(tab, at_rest, () => expect_to_see(tab, "See the whole circle"))
  } else {
    set_save(tab, saved_game(12))
  }

  again = "Play again with new rivals"
  expect_no_die_goes(tab, at_rest + [again], () => expect_to_see(tab, again))
  expect dice_on(tab).size == 12
}

test "no key or control changes a die while one is being poured again" {
  set_time_limit(120s)
  tab = resume_game(12)
  choose_to_pour_again(tab, "Mint")
  expect_no_die_goes(
    tab,
    at_rest + ["Plan it first", "Hint", "Drop the plan"],
    () => empty_the_bench(tab),
  )
  expect_no_die_goes(tab, ["Stop pouring", "Turn the die"], () => start_a_pour(tab))
  expect_no_die_goes(tab, at_rest + ["Hint"], () => pour_a_miss(tab))

  empty_the_bench(tab)
  pour(tab, [3, 3, 3, 3, 3])
  expect_no_die_goes(tab, at_rest, () => expect_to_see(tab, "See the whole circle"))
}

fn expect_to_see(tab: BrowserTab, text: Str) { expect tab.is_visible(text) }
