import test_tabs { BrowserTab, becomes_true }
import ./die { Pips }
import ./player {
  dice_on, open_game, pour, resume_game, save_of, text_of, turn_after_each, whole_game,
}

with test_tabs

const mint_replaced = "Another tab got there first, so your Mint (2 2 2 5 5 5) has been replaced."
const cleared_away = "Another tab began a different game, so this circle was cleared away."

fn notice(tab: BrowserTab) -> Text { text_of(tab, "[role=alert] p") }

// Another tab saves 1 2 2 5 5 6, unheard, while this one pours.
fn race_for_mint(faces: [Int; 5]) -> BrowserTab {
  tab = resume_game(3)
  tab.press("space")
  tab.store(:local, "progress", save_of(whole_game[..3] + [[1, 2, 2, 5, 5, 6]]), is_heard: false)
  turn_after_each(tab, faces)
  expect becomes_true(5s, () => tab.is_visible("Mint: 1 2 2 5 5 6"))
  tab
}

test "a tab whose die was beaten to its seat says so, until Space starts a pour" {
  tab = race_for_mint(each([2, 2, 2, 5, 5], [5, 2, 5, 2, 5]))
  expect notice(tab) == mint_replaced
  tab.press("space")
  expect text_of(tab, "#pour") == "Turn the die" and notice(tab) == ""
}

test "there's no notice if the die that got there first is a twin" {
  expect notice(race_for_mint([6, 5, 5, 2, 2])) == ""
}

test "there's no notice in either tab when one follows the other to a longer circle" {
  (first, second) = (resume_game(3), open_game())
  pour(first, [2, 2, 2, 5, 5])
  expect dice_on(second).size == 4
  expect notice(first) == "" and notice(second) == ""
}

test "a tab whose circle gives way to another's new game says so" {
  first = resume_game(7)
  is_erased = each(true, false)
  if is_erased { first.store(:local, "progress", none) }
  second = open_game()
  second.click("New game")
  if not is_erased { second.click("Give it up") }
  expect dice_on(first).size == 2 and dice_on(first) == dice_on(second)
  expect notice(first) == cleared_away and notice(second) == ""
}

test "a new game that only changes the rivals brings no question and no notice" {
  (first, second) = (open_game(), open_game())
  rivals = dice_on(first)
  second.click("New game")
  expect not second.is_visible("Give up this circle?")
  expect dice_on(first) != rivals and dice_on(first) == dice_on(second)
  expect notice(first) == "" and notice(second) == ""
}

// Games that part ways at each die. Each is a list of dice in the order that they were made.
const games: List<List<[Pips; 6]>> = [
  whole_game[..2],
  whole_game[..3],
  whole_game[..2] + [[4, 3, 4, 3, 4, 3]],
  whole_game[..5],
  // Lilac sits before Mint, though it's the younger.
  whole_game[..3] + [[6, 5, 5, 2, 2, 1], [2, 3, 4, 4, 4, 4]],
  // 3 3 3 4 4 4 is here too, but in another color.
  whole_game[..2] + [[1, 4, 4, 4, 4, 4], [2, 2, 2, 5, 5, 5], [3, 3, 3, 4, 4, 4]],
  // Other rivals, with the same Honey and with none.
  [[2, 2, 2, 2, 6, 7], [1, 1, 4, 5, 5, 5], [3, 3, 3, 4, 4, 4]],
  [[2, 2, 2, 2, 6, 7], [1, 1, 4, 5, 5, 5]],
]

fn faces_of(tab: BrowserTab, name: Str) -> Text {
  text_of(tab, ".seat.color-{name.lower_ascii()}:not(.vacant) span")
}

test "whatever another tab saves, the notice tells of just what has gone from the ring" {
  set_time_limit(120s)
  mine = games[each(0..games.size)]
  tab = open_game()
  tab.store(:local, "progress", save_of(mine))
  expect dice_on(tab).size == mine.size

  names = ["Ruby", "Sky", "Honey", "Mint", "Lilac"][..mine.size]
  before = names.map(name => faces_of(tab, name))
  tab.store(:local, "progress", save_of(games[each(0..games.size)]))
  after = names.map(name => faces_of(tab, name))

  var expected = ""
  for at in reverse 2..names.size {
    if before[..2] != after[..2] {
      expected = cleared_away
    } else if before[at] != after[at] {
      expected =
        "Another tab got there first, so your {names[at]} ({before[at]}) has been replaced."
    }
  }

  expect notice(tab) == expected
}
