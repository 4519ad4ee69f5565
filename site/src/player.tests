// What the page tests share: a player who pours by watching the funnel.
import test_tabs { BrowserTab, css, open_tab, wait }
import ./sample_games { saved_game }

// The simulated browser has no audio, and a test that makes a sound moves to Chromium, which is
// slow.
pub fn open_game() -> BrowserTab {
  tab = open_game_with_sound()
  tab.store(:local, "settings", `{"has_sound": false}`)
  tab
}

pub fn open_game_with_sound() -> BrowserTab {
  tab = open_tab("/")
  tab.set_frame_rate(10)
  tab
}

pub fn text_of(tab: BrowserTab, selector: Str) -> Text { tab.texts(css(selector)).join(" ") }

// Each die's name and faces, wherever it sits.
pub fn dice_on(tab: BrowserTab) -> List<Text> { tab.texts(css(".seat:not(.vacant)")).sorted() }

pub fn pips_left(tab: BrowserTab) -> Int {
  text_of(tab, ".supply").to_int() else panic("the funnel shows no number")
}

pub fn let_pips_land(tab: BrowserTab, pips: Int) {
  goal = pips_left(tab) - pips
  while pips_left(tab) > goal { wait(100ms) }
}

// Pours these five faces, and waits until the sixth has had the rest and the die has set.
pub fn pour(tab: BrowserTab, faces: [Int; 5]) {
  tab.press("space")
  turn_after_each(tab, faces)
  let_pips_land(tab, pips_left(tab))
  wait(1s)
}

pub fn turn_after_each(tab: BrowserTab, faces: [Int; 5]) {
  for pips in faces {
    let_pips_land(tab, pips)
    tab.press("space")
  }
}

const save_key = "progress"

pub fn save_in(tab: BrowserTab) -> Text? { tab.stored(:local, save_key) }

// Writes or erases the save, as another tab would. A tab that's frozen wouldn't hear of it.
pub fn set_save(tab: BrowserTab, save: Str?, is_heard: Bool = true) {
  tab.store(:local, save_key, save, is_heard: is_heard)
}

pub fn resume_game(dice: Int) -> BrowserTab {
  tab = open_game()
  set_save(tab, saved_game(dice))
  tab
}

pub fn strongest_ever(tab: BrowserTab) -> Text { text_of(tab, ".scorecard div:last-child dd") }

pub fn choose(tab: BrowserTab, name: Str) { tab.click(css(".seat.color-{name.lower_ascii()}")) }

pub fn choose_to_pour_again(tab: BrowserTab, name: Str) {
  choose(tab, name)
  tab.click("Pour {name} again")
}
