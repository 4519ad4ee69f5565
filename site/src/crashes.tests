// A browser that's killed loses the latest of the texts that a page has stored, but not its files.
// test/crash.mjs kills a real one.
import random
import test_tabs { BrowserTab, css, wait }
import ./player { blank_tab, dice_on, open_game, pour, resume_game, set_save, text_of }
import ./sample_games { saved_game }

with test_tabs

type Texts = List<(Text, Text?)>

fn texts_in(tab: BrowserTab) -> Texts {
  tab.stored_keys(:local).map(key => (key, tab.stored(:local, key)))
}

// Gives a blank tab, in a browser that only has these texts.
fn crash(tab: BrowserTab, on_disk: Texts) -> BrowserTab {
  wait(2s)
  tab.close()
  next = blank_tab()
  for key in next.stored_keys(:local) { next.store(:local, key, none) }
  for (key, text) in on_disk { next.store(:local, key, text) }
  next
}

fn game_on(tab: BrowserTab) -> Text { text_of(tab, ".brief h2, .seat, .scorecard dd") }

type Step = pour | stopped_pour | hint | new_game | reload | texts_reach_disk | crash

fn pour_a_die_that_works(tab: BrowserTab) {
  while tab.is_enabled("Hint") { tab.click("Hint") }
  faces = tab.texts(css(".tray span")).map(pips => pips.to_int() else panic("it's a number"))
  pour(tab, [faces[0], faces[1], faces[2], faces[3], faces[4]])
  tab.click("Widen the circle")
}

fn play_and_crash(dice: Int, steps: [Step]) {
  var tab = if dice == 2 { open_game() } else { resume_game(dice) }
  var on_disk = texts_in(tab)
  for step in steps + [Step.crash] {
    match step {
      :pour => pour_a_die_that_works(tab)
      :stopped_pour => for control in ["Pour", "Stop pouring"] { tab.click(control) }
      :hint => if tab.is_enabled("Hint") { tab.click("Hint") }
      :new_game => {
        tab.click("New game")
        if tab.is_visible("Give it up") { tab.click("Give it up") }
      }
      :reload => tab.reload()
      :texts_reach_disk => on_disk = texts_in(tab)
      :crash => {
        before = game_on(tab)
        tab = crash(tab, on_disk)
        always(() => text_of(tab, ".notice") == "", () => tab.visit("/"))
        expect game_on(tab) == before
      }
    }
  }
}

test "a crash leaves the dice and the scorecard as they were" {
  set_time_limit(120s)
  seed = each(0..8)
  var rng = random.new(seed)
  steps = List.filled_by(10, _ => Step.all[rng.below(Step.all.size)])
  play_and_crash(if seed % 2 == 0 { 2 } else { 4 }, steps)
}

test "a crash takes no die and brings back no game, even if another follows it" {
  set_time_limit(120s)
  play_and_crash(each(2, 4), [
    :pour, :crash, :crash, :hint, :texts_reach_disk, :new_game, :crash, :pour,
  ])
}

test "a crash loses nothing that either of two tabs has saved" {
  set_time_limit(120s)
  (first, second) = (resume_game(3), open_game())
  on_disk = texts_in(first)
  second.click("Hint")
  pour(first, [2, 2, 2, 5, 5])
  second.click("Hint")
  before = game_on(second)
  first.close()
  tab = crash(second, on_disk)
  tab.visit("/")
  expect game_on(tab) == before and text_of(tab, ".scorecard dd") == "1 2 4 –"
}

test "with no crash, a save that an older build has made or erased since outranks the backup" {
  tab = resume_game(5)
  tab.click("Hint")
  dice = each(0, 3, 7)
  save: Text? = if dice == 0 { none } else { saved_game(dice) }
  set_save(tab, save, is_heard: false)
  tab.reload()
  expect dice_on(tab).size == max(dice, 2) and text_of(tab, ".notice") == ""
}

test "a backup that can't be read is passed over, and kept until the player goes on" {
  tab = resume_game(5)
  tab.store_file("progress.backup", "nonsense".bytes)
  tab.reload()
  expect dice_on(tab).size == 5 and tab.stored_file("progress.backup")?.text() == "nonsense"
  on_disk = texts_in(tab)
  tab.click("Hint")
  next = crash(tab, on_disk)
  next.visit("/")
  expect text_of(next, ".scorecard dd") == "0 1 – –"
}

test "a circle that was given up stays gone, even if its rivals have been dealt again" {
  tab = resume_game(7)
  on_disk = texts_in(tab)
  for control in ["New game", "Give it up"] { tab.click(control) }
  set_save(tab, saved_game(2))
  next = crash(tab, on_disk)
  next.visit("/")
  expect dice_on(next).size == 2 and text_of(next, ".notice") == ""
}
