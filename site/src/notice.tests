import test_tabs { BrowserTab, becomes_true }
import ./player {
  dice_on, open_game, pour, resume_game, save_of, text_of, turn_after_each, whole_game,
}

with test_tabs

const mint_replaced = "Another tab got there first, so your Mint (2 2 2 5 5 5) has been replaced."
const cleared_away = "Another tab began a different game, so this circle was cleared away."

fn notice(tab: BrowserTab) -> Text { text_of(tab, "[role=alert] p") }

// Another tab saves 1 2 2 5 5 6, unheard, while this one pours.
fn race_for_mint(faces: [Int; 5]) -> BrowserTab {
  tab = resume_game(3)
  tab.press("space")
  tab.store(:local, "progress", save_of(whole_game[..3] + [[1, 2, 2, 5, 5, 6]]), is_heard: false)
  turn_after_each(tab, faces)
  expect becomes_true(5s, () => tab.is_visible("Mint: 1 2 2 5 5 6"))
  tab
}

test "a tab whose die was beaten to its seat says so, until Space starts a pour" {
  tab = race_for_mint(each([2, 2, 2, 5, 5], [5, 2, 5, 2, 5]))
  expect notice(tab) == mint_replaced
  tab.press("space")
  expect text_of(tab, "#pour") == "Turn the die" and notice(tab) == ""
}

test "there's no notice if the die that got there first is a twin" {
  expect notice(race_for_mint([6, 5, 5, 2, 2])) == ""
}

test "there's no notice in either tab when one follows the other to a longer circle" {
  (first, second) = (resume_game(3), open_game())
  pour(first, [2, 2, 2, 5, 5])
  expect dice_on(second).size == 4
  expect notice(first) == "" and notice(second) == ""
}

test "a tab whose circle gives way to another's new game says so" {
  first = resume_game(7)
  is_erased = each(true, false)
  if is_erased { first.store(:local, "progress", none) }
  second = open_game()
  second.click("New game")
  if not is_erased { second.click("Give it up") }
  expect dice_on(first).size == 2 and dice_on(first) == dice_on(second)
  expect notice(first) == cleared_away and notice(second) == ""
}

test "a new game that only changes the rivals brings no question and no notice" {
  (first, second) = (open_game(), open_game())
  rivals = dice_on(first)
  second.click("New game")
  expect not second.is_visible("Give up this circle?")
  expect dice_on(first) != rivals and dice_on(first) == dice_on(second)
  expect notice(first) == "" and notice(second) == ""
}
