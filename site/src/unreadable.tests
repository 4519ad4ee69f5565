// A page that opens on a save that it can't read.
import test_tabs { BrowserTab, css, open_blank_tab }
import ./player { dice_on, finished_save, pour, text_of }

with test_tabs

const unreadable = "Your saved game couldn't be read, so this is a new one."
const first_game: List<Text> = ["Ruby 2 2 2 3 6 6", "Sky 1 1 4 5 5 5"]

fn notice(tab: BrowserTab) -> Text { text_of(tab, "[role=alert] p") }

// It's the only save that this browser has.
fn open_on(save: Str?, browser: Str = "tab") -> BrowserTab {
  tab = open_blank_tab(browser: browser)
  tab.set_frame_rate(10)
  tab.store(:local, "settings", `{"has_sound": false}`)
  tab.store(:local, "progress", save)
  tab.visit("/")
  tab
}

fn cut_save() -> Text {
  save = finished_save(true)
  save.first_bytes(save.size - 1)
}

test "a save that's cut short brings a notice, which goes as a pour starts" {
  tab = open_on(cut_save())
  expect dice_on(tab) == first_game and notice(tab) == unreadable
  tab.press("space")
  expect notice(tab) == ""
  tab.press("escape")
  pour(tab, [3, 3, 3, 4, 4])
  tab.reload()
  expect dice_on(tab).size == 3 and notice(tab) == ""
}

test "no save brings no notice, and nor does one with only a scorecard" {
  tab = open_on(none)
  expect dice_on(tab) == first_game and notice(tab) == ""
  tab.click("Hint")
  tab.reload()
  expect text_of(tab, ".scorecard dd") == "0 1 – –" and notice(tab) == ""
}
