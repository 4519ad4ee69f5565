// What the page tests share: a player who pours by watching the funnel.
import json
import test_tabs { BrowserTab, css, open_tab, wait }
import ./circle { Challenge, Circle }
import ./die { Die, Pips }
import ./piece { Color }
import ./progress { Progress }

// The simulated browser has no audio, and a test that makes a sound moves to Chromium, which is
// slow.
pub fn open_game() -> BrowserTab {
  tab = open_game_with_sound()
  tab.store(:local, "settings", `{"has_sound": false}`)
  tab
}

pub fn open_game_with_sound() -> BrowserTab {
  tab = open_tab("/")
  tab.set_frame_rate(10)
  tab
}

pub fn text_of(tab: BrowserTab, selector: Str) -> Text { tab.texts(css(selector)).join(" ") }

// Each die's name and faces, wherever it sits.
pub fn dice_on(tab: BrowserTab) -> List<Text> { tab.texts(css(".seat:not(.vacant)")).sorted() }

pub fn pips_left(tab: BrowserTab) -> Int {
  text_of(tab, ".supply").to_int() else panic("the funnel shows no number")
}

pub fn let_pips_land(tab: BrowserTab, pips: Int) {
  goal = pips_left(tab) - pips
  while pips_left(tab) > goal { wait(100ms) }
}

// Pours these five faces, and waits until the sixth has had the rest and the die has set.
pub fn pour(tab: BrowserTab, faces: [Int; 5]) {
  tab.press("space")
  turn_after_each(tab, faces)
  let_pips_land(tab, pips_left(tab))
  wait(1s)
}

pub fn turn_after_each(tab: BrowserTab, faces: [Int; 5]) {
  for pips in faces {
    let_pips_land(tab, pips)
    tab.press("space")
  }
}

// The dice of one whole game, in the order that they're made.
pub const whole_game: [[Pips; 6]; 12] = [
  [2, 2, 2, 3, 6, 6], [1, 1, 4, 5, 5, 5], [3, 3, 3, 4, 4, 4], [2, 2, 2, 5, 5, 5],
  [3, 3, 3, 3, 4, 5], [2, 3, 4, 4, 4, 4], [2, 2, 4, 4, 4, 5], [2, 2, 3, 4, 5, 5],
  [2, 2, 2, 2, 5, 8], [0, 2, 2, 5, 6, 6], [0, 3, 3, 5, 5, 5], [1, 4, 4, 4, 4, 4],
]

pub fn finished_circle() -> Circle {
  Progress { history: whole_game.map(faces => Die { faces }) }.circle() else panic("it's sound")
}

pub fn poured_again(circle: Circle, color: Color, faces: [Pips; 6]) -> Circle? {
  challenge = try Challenge.again(circle, color)
  challenge.close_with(Die { faces })
}

// It has no places, like a save from before those were kept.
pub fn saved_game(dice: Int) -> Text { save_of(whole_game[..dice]) }

pub fn save_of(dice: [[Pips; 6]]) -> Text {
  history = dice.map(faces => "\{\"faces\": {json.encode(faces)}}").join(",")
  "\{\"history\": [{history}]}"
}

pub fn resume_game(dice: Int) -> BrowserTab {
  tab = open_game()
  tab.store(:local, "progress", saved_game(dice))
  tab
}

// The whole game, as it was saved before there was a record for strength.
pub fn finished_save(has_places: Bool) -> Text {
  if not has_places { return saved_game(12) }
  order = "ember honey lilac ruby toffee jade mint cobalt sky rose lime pearl".words().list()
  saved_game(12).replace("]}]}", "]}], \"order\": {json.encode(order)}, \"longest_circle\": 12}")
}

pub fn strongest_ever(tab: BrowserTab) -> Text { text_of(tab, ".scorecard div:last-child dd") }

// The finished circle, as another tab saves it after pouring one die again.
pub fn save_with(color: Color, faces: [Pips; 6]) -> Text {
  var saved = Progress {}
  saved.keep(poured_again(finished_circle(), color, faces) else panic("that die doesn't work"))
  json.encode(saved)
}

pub fn choose(tab: BrowserTab, name: Str) { tab.click(css(".seat.color-{name.lower_ascii()}")) }

pub fn choose_to_pour_again(tab: BrowserTab, name: Str) {
  choose(tab, name)
  tab.click("Pour {name} again")
}
