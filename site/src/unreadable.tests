// A page that opens on a save that it can't read.
import json
import test_tabs
import ./player { dice_on, notice, open_game, pour, set_save, text_of }
import ./progress { Progress }
import ./sample_games { circle_of, finished_save, other_game, save_of, todays_save, whole_game }

with test_tabs

const unreadable = "Your saved game couldn't be read, so this is a new one."
const first_game: List<Text> = ["Ruby 2 2 2 3 6 6", "Sky 1 1 4 5 5 5"]

fn cut_save() -> Text {
  save = finished_save()
  save.first_bytes(save.size - 1)
}

test "a save that's cut short brings a notice, which goes as a pour starts" {
  tab = open_game(save: cut_save())
  expect dice_on(tab) == first_game and notice(tab) == unreadable
  tab.press("space")
  expect notice(tab) == ""
  tab.press("escape")
  pour(tab, [3, 3, 3, 4, 4])
  tab.reload()
  expect dice_on(tab).size == 3 and notice(tab) == ""
}

test "the notice comes each time that the page opens, until play has replaced the save" {
  tab = open_game(save: cut_save())
  tab.click("Dismiss")
  tab.reload()
  expect notice(tab) == unreadable
  tab.click("Hint")
  tab.reload()
  expect notice(tab) == "" and text_of(tab, ".scorecard dd") == "0 1 – –"
}

test "no save brings no notice, and nor does one with only a scorecard" {
  tab = open_game()
  expect dice_on(tab) == first_game and notice(tab) == ""
  tab.click("Hint")
  tab.reload()
  expect text_of(tab, ".scorecard dd") == "0 1 – –" and notice(tab) == ""
}

// It has other rivals than the first game, so it's plain when the player has been started over.
fn sound_save() -> Text { todays_save(circle_of(other_game), pours: 1) }

// Ruby doesn't beat Sky here, so the two make no challenge.
fn spoiled_save() -> Text { save_of(whole_game[..2].reversed(), longest_circle: 9) }

type Damage = cut | dropped | replaced

fn damaged(save: Str, damage: Damage, at: Int) -> Text {
  (before, after) = (save.first_bytes(at), save.bytes[at + 1..].utf8_lossy())
  match damage {
    :cut => "{before}"
    :dropped => "{before}{after}"
    :replaced => "{before}0{after}"
  }
}

// A page is slow to open, so only every ninth save gets one.
test "wherever a save is damaged, the player is told exactly when they're started over" {
  set_time_limit(120s)
  save = sound_save()
  damage = each(Damage.cut, :dropped, :replaced)
  for at in 0..save.size {
    text = damaged(save, damage, at)
    if json.try_decode<Progress>(text) is some(saved) {
      expect saved.is_spoiled() == (saved.standing() is none)
    }

    if at % 9 != 3 * Int(damage) { continue }
    tab = open_game(save: text, browser: "{at}")
    expect notice(tab) == (if dice_on(tab) == first_game { unreadable } else { "" })
    tab.close()
  }
}

test "a saved die with too many pips never reaches the table" {
  tab = open_game()
  set_save(tab, save_of([[9, 9, 9, 9, 9, 9], [1, 2, 3, 4, 5, 6]]))
  tab.reload()
  expect text_of(tab, ".seat span") == "2 2 2 3 6 6 1 1 4 5 5 5 ? ? ? ? ? ?"
}

test "dice that can be read but make no game bring the notice, and keep their record" {
  tab = open_game(save: spoiled_save())
  expect dice_on(tab) == first_game and notice(tab) == unreadable
  expect text_of(tab, ".scorecard dd") == "0 0 9 –"

  // A hint is counted on that save, and doesn't replace it.
  tab.click("Hint")
  tab.reload()
  expect notice(tab) == unreadable and text_of(tab, ".scorecard dd") == "0 1 9 –"
}

test "a save that loses its rivals is put back, unless an open tab has backed it up as it is" {
  tab = open_game(save: sound_save())
  dice = dice_on(tab)
  is_heard = each(true, false)
  set_save(tab, spoiled_save(), is_heard: is_heard)
  expect dice_on(tab) == dice
  tab.reload()
  expect (dice_on(tab), notice(tab)) == if is_heard { (first_game, unreadable) } else { (dice, "") }
}

test "a save that's damaged while a tab is open comes back, whatever that tab does next" {
  tab = open_game(save: sound_save())
  dice = dice_on(tab)
  set_save(tab, cut_save(), is_heard: each(true, false))
  if each<Text?>(none, "Hint", "Pour") is some(control) { tab.click(control) }
  expect dice_on(tab) == dice and notice(tab) == ""
  tab.reload()
  expect dice_on(tab) == dice and notice(tab) == ""
  expect text_of(tab, ".scorecard div:nth-child(3) dd") == "3"
}

test "the notice outlasts a plan, and ends with its button or a new game" {
  tab = open_game(save: cut_save())
  tab.click("Hint")
  expect notice(tab) == unreadable
  tab.click(each("Dismiss", "New game"))
  expect notice(tab) == ""
  tab.reload()
  expect notice(tab) == ""
}

test "an erased save brings no notice, and isn't put back" {
  tab = open_game(save: sound_save())
  set_save(tab, none, is_heard: each(true, false))
  if each(false, true) { tab.click("Hint") }
  tab.reload()
  expect dice_on(tab) == first_game and notice(tab) == ""
}

test "a backup that's behind the save, has no dice or can't be read doesn't hide the damage" {
  tab = open_game()
  tab.click("Hint")
  match each("behind", "no dice", "unreadable") {
    "behind" => {
      set_save(tab, sound_save())
      behind = tab.stored_file("progress.backup") else panic("it was backed up")
      for control in ["New game", "Give it up"] { tab.click(control) }
      tab.store_file("progress.backup", behind.body)
    }
    "unreadable" => tab.store_file("progress.backup", "nonsense".bytes)
    else => {}
  }

  set_save(tab, cut_save(), is_heard: false)
  tab.reload()
  expect dice_on(tab) == first_game and notice(tab) == unreadable
}
