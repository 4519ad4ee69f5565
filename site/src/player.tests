// What the page tests share: a player who pours by watching the funnel.
import test_tabs { BrowserTab, css, open_blank_tab, wait }
import ./sample_games { saved_game }

// It has few frames, since each one has to be run.
pub fn blank_tab(browser: Str = "tab") -> BrowserTab {
  tab = open_blank_tab(browser: browser)
  tab.set_frame_rate(10)
  tab
}

// The page opens on `save`, or else on whatever that browser has. The sound is off, since a test
// that makes one moves to Chromium, which is slow.
pub fn open_game(save: Str? = none, browser: Str = "tab") -> BrowserTab {
  tab = blank_tab(browser: browser)
  tab.store(:local, "settings", `{"has_sound": false}`)
  if save is not none { set_save(tab, save) }
  tab.visit("/")
  tab
}

pub fn text_of(tab: BrowserTab, selector: Str) -> Text { tab.texts(css(selector)).join(" ") }

// Each die's name and faces, wherever it sits.
pub fn dice_on(tab: BrowserTab) -> List<Text> { tab.texts(css(".seat:not(.vacant)")).sorted() }

pub const mint_replaced =
  "Another tab got there first, so your Mint (2 2 2 5 5 5) has been replaced."

pub const cleared_away = "Another tab began a different game, so this circle was cleared away."

pub fn notice(tab: BrowserTab) -> Text { text_of(tab, "[role=alert] p") }

pub fn is_at_finale(tab: BrowserTab) -> Bool { tab.is_visible("Play again with new rivals") }

pub fn pips_left(tab: BrowserTab) -> Int {
  text_of(tab, ".supply").to_int() else panic("the funnel shows no number")
}

pub fn let_pips_land(tab: BrowserTab, pips: Int) {
  goal = pips_left(tab) - pips
  while pips_left(tab) > goal { wait(100ms) }
}

// Pours these five faces, and waits until the sixth has had the rest and the die has set.
pub fn pour(tab: BrowserTab, faces: [Int; 5]) {
  tab.press("space")
  turn_after_each(tab, faces)
  let_pips_land(tab, pips_left(tab))
  wait(1s)
}

pub fn turn_after_each(tab: BrowserTab, faces: [Int; 5]) {
  for pips in faces {
    let_pips_land(tab, pips)
    tab.press("space")
  }
}

const save_key = "progress"

pub fn save_in(tab: BrowserTab) -> Text? { tab.stored(:local, save_key) }

// Writes or erases the save, as another tab would. A tab that's frozen wouldn't hear of it.
pub fn set_save(tab: BrowserTab, save: Str?, is_heard: Bool = true) {
  tab.store(:local, save_key, save, is_heard: is_heard)
}

// The page opens, and then takes up that many dice of the whole game.
pub fn resume_game(dice: Int) -> BrowserTab {
  tab = open_game()
  set_save(tab, saved_game(dice))
  tab
}

// Another tab saves `theirs`, unheard, while this one pours these five faces and lets the die set.
pub fn race(tab: BrowserTab, faces: [Int; 5], theirs: Str) {
  tab.press("space")
  set_save(tab, theirs, is_heard: false)
  turn_after_each(tab, faces)
  wait(2s)
}

pub fn strongest_ever(tab: BrowserTab) -> Text { text_of(tab, ".scorecard div:last-child dd") }

pub fn choose(tab: BrowserTab, name: Str) { tab.click(css(".seat.color-{name.lower_ascii()}")) }

pub fn choose_to_pour_again(tab: BrowserTab, name: Str) {
  choose(tab, name)
  tab.click("Pour {name} again")
}

pub fn move_pip(tab: BrowserTab, from: Int, to: Int) {
  for face in [from, to] { tab.click(css(".tray li:nth-child({face}) button")) }
}

// Moves the plan's pips until it has these faces.
pub fn plan(tab: BrowserTab, faces: [Int; 6]) {
  loop {
    now = tab.texts(css(".tray span")).map(pips => pips.to_int() else panic("it's a number"))
    spare = List.filled_by(6, face => now[face] - faces[face])
    from = spare.find_where(pips => pips > 0) else return
    to = spare.find_where(pips => pips < 0) else panic("both have 21 pips")
    move_pip(tab, from + 1, to + 1)
  }
}

pub fn forecast(tab: BrowserTab) -> Text { text_of(tab, ".forecast p") }
