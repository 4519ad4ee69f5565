// Which dice each tab is left with when another saves, and whether it's told.
import test_tabs { BrowserTab, becomes_true, css, wait }
import ./die { Pips }
import ./player {
  choose_to_pour_again, cleared_away, dice_on, is_at_finale, let_pips_land, mint_replaced, notice,
  open_game, pips_left, pour, race, resume_game, set_save, strongest_ever, text_of, turn_after_each,
}
import ./sample_games {
  finished_order, finished_save, other_game, other_mint, save_of, saved_game, stronger_save,
  whole_game,
}

with test_tabs

fn rose_for_40() -> Text { stronger_save(:rose, [0, 4, 4, 4, 4, 5]) }

fn ruby_for_36() -> Text { stronger_save(:ruby, [1, 2, 2, 2, 7, 7]) }

fn mint_and_rose(tab: BrowserTab) -> Text { text_of(tab, "#seat-mint span, #seat-rose span") }

fn ruby_and_sky(tab: BrowserTab) -> Text { text_of(tab, "#seat-ruby span, #seat-sky span") }

fn faces_of(tab: BrowserTab, name: Str) -> Text {
  text_of(tab, ".seat.color-{name.lower_ascii()}:not(.vacant) span")
}

// While the circle is growing.

test "two tabs can pour at once, and both follow the one that closes the circle" {
  set_time_limit(120s)
  (first, second) = (open_game(), open_game())
  second.press("space")
  let_pips_land(second, 1)
  first.press("space")
  first.press("escape")
  expect pips_left(second) == 20

  pour(first, [3, 3, 3, 4, 4])
  expect text_of(first, ".brief h2") == "You’ve closed a circle of 3!"
  expect text_of(second, ".vacant b") == "Mint" and pips_left(second) == 21
  expect text_of(second, ".scorecard dd") == "3 0 3 –"
}

test "there's no notice in either tab when one follows the other to a longer circle" {
  (first, second) = (resume_game(3), open_game())
  pour(first, [2, 2, 2, 5, 5])
  expect dice_on(second).size == 4
  expect notice(first) == "" and notice(second) == ""
}

test "a tab that missed a longer circle takes it up, and doesn't save its own over it" {
  tab = open_game()
  race(tab, [3, 3, 3, 4, 4], saved_game(7))
  if each(true, false) { tab.reload() }
  expect text_of(tab, ".vacant b") == "Rose"
}

test "a tab whose die was beaten to its seat says so, until Space starts a pour" {
  set_time_limit(120s)
  tab = resume_game(3)
  race(tab, each([2, 2, 2, 5, 5], [5, 2, 5, 2, 5]), save_of(other_mint))
  expect tab.is_visible("Mint: 1 2 2 5 5 6") and notice(tab) == mint_replaced
  tab.press("space")
  expect text_of(tab, "#pour") == "Turn the die" and notice(tab) == ""
}

test "there's no notice if the die that got there first is a twin" {
  set_time_limit(120s)
  tab = resume_game(3)
  race(tab, [6, 5, 5, 2, 2], save_of(other_mint))
  expect tab.is_visible("Mint: 1 2 2 5 5 6") and notice(tab) == ""
  expect text_of(tab, ".vacant b") == "Lilac"
}

// Games that part ways at each die. Each is a list of dice in the order that they were made.
const games: List<List<[Pips; 6]>> = [
  whole_game[..2],
  whole_game[..3],
  whole_game[..2] + [[4, 3, 4, 3, 4, 3]],
  whole_game[..5],
  // Lilac sits before Mint, though it's the younger.
  whole_game[..3] + [[6, 5, 5, 2, 2, 1], [0, 3, 3, 3, 3, 9]],
  // 3 3 3 4 4 4 is here too, but in another color.
  whole_game[..2] + [[1, 4, 4, 4, 4, 4], [2, 2, 2, 5, 5, 5], [3, 3, 3, 4, 4, 4]],
  // Other rivals, with the same Honey and with none.
  other_game,
  other_game[..2],
]

const names: List<Text> = ["Ruby", "Sky", "Honey", "Mint", "Lilac"]

// It's given each die's faces as they're drawn, from the oldest die to the newest.
fn notice_for(before: [Text], after: [Text]) -> Text {
  for at in 2..before.size {
    if before[..2] != after[..2] { return cleared_away }
    if before[at] != after[at] {
      return "Another tab got there first, so your {names[at]} ({before[at]}) has been replaced."
    }
  }

  ""
}

test "whatever another tab saves, the notice tells of just what has gone from the ring" {
  set_time_limit(120s)
  tab = open_game()
  mine = games[each(0..games.size)]
  for theirs in games {
    // A game in between lets the tab go back to fewer dice.
    set_save(tab, save_of(whole_game[1..3]))
    set_save(tab, save_of(mine))
    if tab.is_visible("Dismiss") { tab.click("Dismiss") }
    expect dice_on(tab).size == mine.size

    before = names[..mine.size].map(name => faces_of(tab, name))
    set_save(tab, save_of(theirs))
    after = names.map(name => faces_of(tab, name))
    expect notice(tab) == notice_for(before, after)
  }
}

// Once the circle is finished.

test "a finale takes up a circle that's at least as strong, and says which die went" {
  tab = resume_game(12)
  set_save(tab, stronger_save(:rose, [0, 4, 4, 4, 4, 5]))
  expect notice(tab) == "Another tab got there first, so your Rose (2 2 3 4 5 5) has been replaced."
  tab.click("Dismiss")

  set_save(tab, save_of(whole_game))
  expect faces_of(tab, "Rose") == "0 4 4 4 4 5" and notice(tab) == ""

  set_save(tab, stronger_save(:mint, [2, 2, 2, 3, 3, 9]))
  expect faces_of(tab, "Rose") == "2 2 3 4 5 5" and faces_of(tab, "Mint") == "2 2 2 3 3 9"
  expect notice(tab) == mint_replaced
}

test "of two circles that are as strong, the one that was saved first wins" {
  set_time_limit(120s)
  tab = resume_game(12)
  choose_to_pour_again(tab, "Mint")
  race(tab, [2, 2, 2, 3, 3], rose_for_40())
  expect notice(tab) == "Another tab got there first, so your Mint (2 2 2 3 3 9) has been replaced."
  if each(false, true) { tab.reload() }
  expect is_at_finale(tab)
  expect mint_and_rose(tab) == "2 2 2 5 5 5 0 4 4 4 4 5" and strongest_ever(tab) == "40"
}

test "a stronger circle wins in both tabs, and isn't mixed with the other" {
  set_time_limit(120s)
  (tab, other) = (resume_game(12), open_game())
  choose_to_pour_again(tab, "Mint")
  race(tab, [3, 3, 3, 3, 3], rose_for_40())
  expect text_of(tab, ".brief h2") == "Stronger: from 32 to 44!" and notice(tab) == ""
  for each_tab in [tab, other, open_game()] {
    expect mint_and_rose(each_tab) == "3 3 3 3 3 6 2 2 3 4 5 5"
    expect text_of(each_tab, ".strength") == "strength 44"
  }
}

test "a tab that takes up a save drops the die that it was pouring again" {
  set_time_limit(120s)
  (first, second) = (resume_game(12), open_game())
  choose_to_pour_again(first, "Mint")
  choose_to_pour_again(second, "Rose")
  first.click("Hint")
  second.press("space")
  if each(false, true) { first.press("space") }
  turn_after_each(second, [0, 4, 4, 4, 4])
  expect becomes_true(5s, () => is_at_finale(first))
  expect notice(first)
    == "Another tab got there first, so your Rose (2 2 3 4 5 5) has been replaced."
  wait(10s)
  expect dice_on(first) == dice_on(second) and mint_and_rose(first) == "2 2 2 5 5 5 0 4 4 4 4 5"

  choose_to_pour_again(first, "Mint")
  expect pips_left(first) == 21 and first.count(css(".forecast")) == 0
  expect text_of(first, ".brief p").contains("Strength to pass: 40.")
}

test "another tab's hint, or a save of the same circle, leaves a plan and a verdict alone" {
  set_time_limit(120s)
  (first, second) = (resume_game(12), open_game())
  choose_to_pour_again(first, "Mint")
  first.click("Plan it first")
  choose_to_pour_again(second, "Rose")
  second.click("Hint")
  set_save(first, finished_save())
  expect text_of(first, ".tray span") == "2 2 2 5 5 5"

  pour(first, [3, 3, 3, 3, 3])
  choose_to_pour_again(second, "Rose")
  second.click("Hint")
  expect text_of(first, ".brief h2") == "Stronger: from 32 to 44!"
}

// When Ruby or Sky has been poured again.

test "tabs take turns at Ruby and Sky in one game, and only a poured one brings a notice" {
  set_time_limit(120s)
  (first, second) = (resume_game(12), open_game())
  choose_to_pour_again(first, "Ruby")
  pour(first, [0, 2, 2, 3, 7])
  choose_to_pour_again(second, "Sky")
  pour(second, [0, 1, 2, 6, 6])
  for tab in [first, second] {
    expect ruby_and_sky(tab) == "0 2 2 3 7 7 0 1 2 6 6 6" and notice(tab) == ""
  }

  if each(false, true) { second.reload() }
  choose_to_pour_again(first, "Ruby")
  pour(first, [2, 2, 3, 3, 3])
  expect dice_on(first) == dice_on(second) and notice(first) == ""
  expect notice(second)
    == "Another tab got there first, so your Ruby (0 2 2 3 7 7) has been replaced."
}

test "a new Ruby that another tab's circle outdoes gives way to the dealt one, with a notice" {
  set_time_limit(120s)
  tab = resume_game(12)
  choose_to_pour_again(tab, "Ruby")
  race(tab, [1, 2, 2, 2, 7], rose_for_40())
  expect text_of(tab, ".strength") == "strength 40"
  expect notice(tab) == "Another tab got there first, so your Ruby (1 2 2 2 7 7) has been replaced."
  expect ruby_and_sky(tab) == "2 2 2 3 6 6 1 1 4 5 5 5"
}

test "a stronger circle is saved over one with a new Ruby, and isn't mixed with it" {
  set_time_limit(120s)
  tab = resume_game(12)
  choose_to_pour_again(tab, "Mint")
  race(tab, [3, 3, 3, 3, 3], ruby_for_36())
  for each_tab in [tab, open_game()] {
    expect text_of(each_tab, ".strength") == "strength 44" and notice(each_tab) == ""
    expect ruby_and_sky(each_tab) == "2 2 2 3 6 6 1 1 4 5 5 5"
  }
}

test "a shorter circle takes up a new Ruby without a notice, and keeps it if the save is set back" {
  tab = resume_game(each(2, 7))
  set_save(tab, ruby_for_36())
  for save in [finished_save(), saved_game(7), saved_game(2)] {
    set_save(tab, save)
    expect ruby_and_sky(tab) == "1 2 2 2 7 7 1 1 4 5 5 5" and notice(tab) == ""
  }
}

test "a tab on an older build forgets how Ruby was dealt, but no die is lost and play goes on" {
  set_time_limit(120s)
  tab = open_game()
  set_save(tab, stronger_save(:ruby, [0, 2, 2, 3, 7, 7]))
  twelve = dice_on(tab)
  var dice = whole_game
  dice[0] = [0, 2, 2, 3, 7, 7]
  set_save(tab, save_of(dice, order: finished_order, longest_circle: 12, strongest_circle: 33))
  expect dice_on(tab) == twelve
  choose_to_pour_again(tab, "Ruby")
  pour(tab, [2, 2, 3, 3, 3])
  tab.reload()
  expect text_of(tab, ".strength") == "strength 36"
}

// When another tab begins a new game.

test "a new game in one tab begins in the other too, which says that its circle has gone" {
  first = resume_game(7)
  is_erased = each(true, false)
  if is_erased { set_save(first, none) }
  second = open_game()
  second.click("New game")
  if not is_erased { second.click("Give it up") }
  expect dice_on(first).size == 2 and dice_on(first) == dice_on(second)
  expect text_of(first, ".vacant b") == "Honey"
  expect notice(first) == cleared_away and notice(second) == ""
}

test "a new game that only changes the rivals brings no question and no notice" {
  (first, second) = (open_game(), open_game())
  rivals = dice_on(first)
  second.click("New game")
  expect not second.is_visible("Give up this circle?")
  expect dice_on(first) != rivals and dice_on(first) == dice_on(second)
  expect notice(first) == "" and notice(second) == ""
}

test "a new game after a new Ruby begins in both tabs, with the rivals that it was dealt" {
  (first, second) = (open_game(), open_game())
  set_save(first, ruby_for_36())
  first.click("Play again with new rivals")
  first.click("Give it up")
  expect dice_on(first).size == 2 and dice_on(first) == dice_on(second)
  expect notice(second) == cleared_away
  expect strongest_ever(second) == "36"
}

// When the save is behind the table.

test "a save that's garbled, erased or set back takes no dice off the table" {
  tab = resume_game(3)
  set_save(tab, each<Text?>("nonsense", none, saved_game(2)))
  expect text_of(tab, ".seat b") == "Sky Honey Ruby Mint"
  pour(tab, [2, 2, 2, 5, 5])
  tab.reload()
  expect text_of(tab, ".vacant b") == "Lilac"
}

test "a save that's set back or erased leaves the stronger circle, which is saved with the next" {
  set_time_limit(120s)
  tab = open_game()
  set_save(tab, stronger_save(:mint, [3, 3, 3, 3, 3, 6]))
  choose_to_pour_again(tab, "Jade")
  set_save(tab, each<Text?>(finished_save(has_places: false), none))
  pour(tab, [0, 4, 4, 4, 4])
  tab.reload()
  expect text_of(tab, ".strength") == "strength 56"
}

test "a die that couldn't be saved isn't taken away by a hint in another tab" {
  set_time_limit(120s)
  (first, second) = (resume_game(3), open_game())
  first.set_storage_full(true)
  pour(first, [2, 2, 2, 5, 5])
  if each(false, true) { first.click("Widen the circle") }
  first.set_storage_full(false)
  second.click("Hint")
  expect text_of(second, ".vacant b") == "Mint"
  expect first.count(css(".seat:not(.vacant)")) == 4
}
