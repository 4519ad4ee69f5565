// A browser that's killed loses the latest of the texts that a page has stored, but not its files.
// test/crash.mjs kills a real one.
import test_tabs { BrowserTab, css, open_blank_tab, wait }
import ./player { dice_on, open_game, pour, resume_game, text_of, whole_game }

with test_tabs

type Texts = List<(Text, Text?)>

fn texts_in(tab: BrowserTab) -> Texts {
  tab.stored_keys(:local).map(key => (key, tab.stored(:local, key)))
}

// Gives a blank tab, in a browser that only has these texts.
fn crash(tab: BrowserTab, on_disk: Texts) -> BrowserTab {
  wait(2s)
  tab.close()
  next = open_blank_tab()
  next.set_frame_rate(10)
  for key in next.stored_keys(:local) { next.store(:local, key, none) }
  for (key, text) in on_disk { next.store(:local, key, text) }
  next
}

fn game_on(tab: BrowserTab) -> Text { text_of(tab, ".brief h2, .seat, .scorecard dd") }

type Step = pour | stopped_pour | hint | new_game | reload | texts_reach_disk | crash
type Steps = List<Step> where it.size <= 7

fn pour_a_die_that_works(tab: BrowserTab) {
  while tab.is_enabled("Hint") { tab.click("Hint") }
  faces = tab.texts(css(".tray span")).map(pips => pips.to_int() else panic("it's a number"))
  pour(tab, [faces[0], faces[1], faces[2], faces[3], faces[4]])
  tab.click("Widen the circle")
}

fn play_and_crash(dice: Int, steps: [Step]) {
  var tab = if dice == 2 { open_game() } else { resume_game(dice) }
  var on_disk = texts_in(tab)
  for step in steps + [Step.crash] {
    match step {
      :pour => pour_a_die_that_works(tab)
      :stopped_pour => for control in ["Pour", "Stop pouring"] { tab.click(control) }
      :hint => if tab.is_enabled("Hint") { tab.click("Hint") }
      :new_game => {
        tab.click("New game")
        if tab.is_visible("Give it up") { tab.click("Give it up") }
      }
      :reload => tab.reload()
      :texts_reach_disk => on_disk = texts_in(tab)
      :crash => {
        before = game_on(tab)
        tab = crash(tab, on_disk)
        always(() => text_of(tab, ".notice") == "", () => tab.visit("/"))
        expect game_on(tab) == before
      }
    }
  }
}

test "a crash leaves the dice and the scorecard as they were" (is_new: Bool, steps: Steps) {
  set_time_limit(120s)
  play_and_crash(if is_new { 2 } else { 4 }, steps)
}

test "a crash takes no die and brings back no game, even if another follows it" {
  set_time_limit(120s)
  play_and_crash(each(2, 4), [
    :pour, :crash, :crash, :hint, :texts_reach_disk, :new_game, :crash, :pour,
  ])
}
