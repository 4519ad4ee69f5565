// What the page tests share: a player who pours by watching the funnel.
import test_tabs { BrowserTab, css, open_tab, wait }

pub fn open_game() -> BrowserTab {
  tab = open_tab("/")
  tab.set_frame_rate(10)
  tab
}

pub fn text_of(tab: BrowserTab, selector: Str) -> Text { tab.texts(css(selector)).join(" ") }

pub fn pips_left(tab: BrowserTab) -> Int {
  text_of(tab, ".supply").to_int() else panic("the funnel shows no number")
}

pub fn let_pips_land(tab: BrowserTab, pips: Int) {
  goal = pips_left(tab) - pips
  while pips_left(tab) > goal { wait(100ms) }
}

// Pours these five faces, and waits until the sixth has had the rest and the die has set.
pub fn pour(tab: BrowserTab, faces: [Int; 5]) {
  tab.press("space")
  for pips in faces {
    let_pips_land(tab, pips)
    tab.press("space")
  }

  let_pips_land(tab, pips_left(tab))
  wait(1s)
}
