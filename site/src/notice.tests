// How long a notice stays. tabs.tests and unreadable.tests have when one comes.
import test_tabs { BrowserTab, wait }
import ./player {
  cleared_away, dice_on, is_at_finale, mint_replaced, notice, resume_game, set_save, text_of,
}
import ./sample_games { other_game, other_mint, save_of, whole_game }

with test_tabs

fn lose_mint() -> BrowserTab {
  tab = resume_game(4)
  set_save(tab, save_of(other_mint))
  expect notice(tab) == mint_replaced
  tab
}

test "the notice outlasts a hidden tab, a plan, a kept circle and a save that takes nothing" {
  tab = lose_mint()
  tab.hide()
  wait(10m)
  tab.show()
  for control in ["Hint", "Drop the plan", "Gentle", "New game", "Keep it"] { tab.click(control) }
  tab.press("escape")
  set_save(tab, save_of(other_mint + [[3, 3, 3, 3, 4, 5]]))
  expect dice_on(tab).size == 5 and notice(tab) == mint_replaced
}

test "a later notice replaces the first" {
  tab = lose_mint()
  set_save(tab, save_of(other_game[..2]))
  expect notice(tab) == cleared_away
}

test "the notice goes when it's dismissed, or with a new game or a reload, and Space then pours" {
  tab = lose_mint()
  match each("click", "space", "enter", "new game", "reload") {
    "click" => tab.click("Dismiss")
    "new game" => for control in ["New game", "Give it up"] { tab.click(control) }
    "reload" => tab.reload()
    key => tab.press_in("Dismiss", key)
  }

  expect notice(tab) == "" and text_of(tab, "#pour") == "Pour"
  tab.press("space")
  expect text_of(tab, "#pour") == "Turn the die"
}

test "a press that finds another tab's game doesn't dismiss the notice that it brings" {
  tab = resume_game(3)
  set_save(tab, save_of(other_game[..2]), is_heard: false)
  tab.press("space")
  expect notice(tab) == cleared_away
}

test "the finale shows the notice too" {
  tab = lose_mint()
  set_save(tab, save_of(whole_game))
  expect is_at_finale(tab)
  expect notice(tab) == "Another tab got there first, so your Mint (1 2 2 5 5 6) has been replaced."
  tab.click("Dismiss")
  expect notice(tab) == "" and dice_on(tab).size == 12
}
