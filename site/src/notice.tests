import test_tabs { BrowserTab, css, wait }
import ./die { Pips }
import ./player {
  dice_on, is_at_finale, notice, open_game, pour, race, resume_game, set_save, text_of,
}
import ./sample_games { other_game, other_mint, save_of, stronger_save, whole_game }

with test_tabs

const mint_replaced = "Another tab got there first, so your Mint (2 2 2 5 5 5) has been replaced."
const cleared_away = "Another tab began a different game, so this circle was cleared away."

test "a tab whose die was beaten to its seat says so, until Space starts a pour" {
  set_time_limit(120s)
  tab = resume_game(3)
  race(tab, each([2, 2, 2, 5, 5], [5, 2, 5, 2, 5]), save_of(other_mint))
  expect tab.is_visible("Mint: 1 2 2 5 5 6") and notice(tab) == mint_replaced
  tab.press("space")
  expect text_of(tab, "#pour") == "Turn the die" and notice(tab) == ""
}

test "there's no notice if the die that got there first is a twin" {
  set_time_limit(120s)
  tab = resume_game(3)
  race(tab, [6, 5, 5, 2, 2], save_of(other_mint))
  expect tab.is_visible("Mint: 1 2 2 5 5 6") and notice(tab) == ""
  expect text_of(tab, ".vacant b") == "Lilac"
}

test "there's no notice in either tab when one follows the other to a longer circle" {
  (first, second) = (resume_game(3), open_game())
  pour(first, [2, 2, 2, 5, 5])
  expect dice_on(second).size == 4
  expect notice(first) == "" and notice(second) == ""
}

test "a tab whose circle gives way to another's new game says so" {
  first = resume_game(7)
  is_erased = each(true, false)
  if is_erased { set_save(first, none) }
  second = open_game()
  second.click("New game")
  if not is_erased { second.click("Give it up") }
  expect dice_on(first).size == 2 and dice_on(first) == dice_on(second)
  expect notice(first) == cleared_away and notice(second) == ""
}

test "a new game that only changes the rivals brings no question and no notice" {
  (first, second) = (open_game(), open_game())
  rivals = dice_on(first)
  second.click("New game")
  expect not second.is_visible("Give up this circle?")
  expect dice_on(first) != rivals and dice_on(first) == dice_on(second)
  expect notice(first) == "" and notice(second) == ""
}

// Games that part ways at each die. Each is a list of dice in the order that they were made.
const games: List<List<[Pips; 6]>> = [
  whole_game[..2],
  whole_game[..3],
  whole_game[..2] + [[4, 3, 4, 3, 4, 3]],
  whole_game[..5],
  // Lilac sits before Mint, though it's the younger.
  whole_game[..3] + [[6, 5, 5, 2, 2, 1], [0, 3, 3, 3, 3, 9]],
  // 3 3 3 4 4 4 is here too, but in another color.
  whole_game[..2] + [[1, 4, 4, 4, 4, 4], [2, 2, 2, 5, 5, 5], [3, 3, 3, 4, 4, 4]],
  // Other rivals, with the same Honey and with none.
  other_game,
  other_game[..2],
]

const names: List<Text> = ["Ruby", "Sky", "Honey", "Mint", "Lilac"]

fn faces_of(tab: BrowserTab, name: Str) -> Text {
  text_of(tab, ".seat.color-{name.lower_ascii()}:not(.vacant) span")
}

// It's given each die's faces as they're drawn, from the oldest die to the newest.
fn notice_for(before: [Text], after: [Text]) -> Text {
  for at in 2..before.size {
    if before[..2] != after[..2] { return cleared_away }
    if before[at] != after[at] {
      return "Another tab got there first, so your {names[at]} ({before[at]}) has been replaced."
    }
  }

  ""
}

test "whatever another tab saves, the notice tells of just what has gone from the ring" {
  set_time_limit(120s)
  tab = open_game()
  mine = games[each(0..games.size)]
  for theirs in games {
    // A game in between lets the tab go back to fewer dice.
    set_save(tab, save_of(whole_game[1..3]))
    set_save(tab, save_of(mine))
    if tab.is_visible("Dismiss") { tab.click("Dismiss") }
    expect dice_on(tab).size == mine.size

    before = names[..mine.size].map(name => faces_of(tab, name))
    set_save(tab, save_of(theirs))
    after = names.map(name => faces_of(tab, name))
    expect notice(tab) == notice_for(before, after)
  }
}

fn lose_mint() -> BrowserTab {
  tab = resume_game(4)
  set_save(tab, save_of(other_mint))
  expect notice(tab) == mint_replaced
  tab
}

test "the notice outlasts a hidden tab, a plan, a kept circle and a save that takes nothing" {
  tab = lose_mint()
  tab.hide()
  wait(10m)
  tab.show()
  for control in ["Hint", "Drop the plan", "Gentle", "New game", "Keep it"] { tab.click(control) }
  tab.press("escape")
  set_save(tab, save_of(other_mint + [[3, 3, 3, 3, 4, 5]]))
  expect dice_on(tab).size == 5 and notice(tab) == mint_replaced
}

test "a later notice replaces the first" {
  tab = lose_mint()
  set_save(tab, save_of(other_game[..2]))
  expect notice(tab) == cleared_away
}

test "the notice goes when it's dismissed, or with a new game or a reload, and Space then pours" {
  tab = lose_mint()
  match each("click", "space", "enter", "new game", "reload") {
    "click" => tab.click("Dismiss")
    "new game" => for control in ["New game", "Give it up"] { tab.click(control) }
    "reload" => tab.reload()
    key => tab.press_in("Dismiss", key)
  }

  expect notice(tab) == "" and text_of(tab, "#pour") == "Pour"
  tab.press("space")
  expect text_of(tab, "#pour") == "Turn the die"
}

test "a press that finds another tab's game doesn't dismiss the notice that it brings" {
  tab = resume_game(3)
  set_save(tab, save_of(other_game[..2]), is_heard: false)
  tab.press("space")
  expect notice(tab) == cleared_away
}

test "the finale shows the notice too" {
  tab = lose_mint()
  set_save(tab, save_of(whole_game))
  expect is_at_finale(tab)
  expect notice(tab) == "Another tab got there first, so your Mint (1 2 2 5 5 6) has been replaced."
  tab.click("Dismiss")
  expect notice(tab) == "" and dice_on(tab).size == 12
}

test "a finale takes up a circle that's at least as strong, and says which die went" {
  tab = resume_game(12)
  set_save(tab, stronger_save(:rose, [0, 4, 4, 4, 4, 5]))
  expect notice(tab) == "Another tab got there first, so your Rose (2 2 3 4 5 5) has been replaced."
  tab.click("Dismiss")

  set_save(tab, save_of(whole_game))
  expect faces_of(tab, "Rose") == "0 4 4 4 4 5" and notice(tab) == ""

  set_save(tab, stronger_save(:mint, [2, 2, 2, 3, 3, 9]))
  expect faces_of(tab, "Rose") == "2 2 3 4 5 5" and faces_of(tab, "Mint") == "2 2 2 3 3 9"
  expect notice(tab) == mint_replaced
}

test "the notice comes into sight, covers no control, and leaves the pour's button where it was" {
  set_time_limit(120s)
  tab = lose_mint()
  for (width, height) in [(340, 640), (390, 844), (710, 900), (768, 1024), (1366, 660)] {
    tab.resize(width, height)
    tab.click("Dismiss")
    button = tab.bounding_box(css("#pour"))
    tab.scroll_by(css("html"), 0.0, 2000.0)
    set_save(tab, save_of(other_game[..2]))
    set_save(tab, save_of(whole_game[..4]))
    set_save(tab, save_of(other_mint))
    expect notice(tab) == mint_replaced

    box = tab.bounding_box(css(".notice"))
    expect 0.0 <= box.y and box.y + box.height <= F64(height)
    expect not tab.overflows_horizontally(css("html"))
    controls = tab.bounding_boxes(css(".masthead button, main button, .alcove"))
    expect not controls.any(control => control.overlaps(box))

    tab.scroll_by(css("html"), 0.0, -2000.0)
    expect tab.bounding_box(css("#pour")) == button
  }
}
