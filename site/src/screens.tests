// What's in sight on a small screen, as a dialog opens or a game begins.
import test_tabs { BrowserTab, css, wait }
import ./player { choose, open_game, resume_game, set_save, text_of }
import ./sample_games { saved_game }

with test_tabs

// Whether each match is wholly inside the window, and inside any dialog that's open.
fn is_in_sight(tab: BrowserTab, selector: Str, width: Int, height: Int) -> Bool {
  frames = if tab.count(css("dialog[open]")) > 0 { tab.bounding_boxes(css("dialog")) } else { [] }
  tab.bounding_boxes(css(selector)).all(
    box => 0.0 <= box.x
      and box.x + box.width <= F64(width)
      and 0.0 <= box.y
      and box.y + box.height <= F64(height)
      and frames.all(frame => frame.y <= box.y and box.y + box.height <= frame.y + frame.height)
  )
}

test "How to play opens at its title" {
  set_time_limit(120s)
  tab = open_game()
  for (width, height) in [(390, 664), (320, 568), (844, 390)] {
    tab.resize(width, height)
    tab.click("How to play")
    expect text_of(tab, "dialog h2") == "Rock, paper, scissors, with dice"
    expect is_in_sight(tab, "dialog h2", width, height)
    tab.click("Got it")
  }
}

test "Sky's dialog opens at its title on the narrowest phone, and its grid and dice fit" {
  set_time_limit(120s)
  tab = open_game()
  tab.resize(320, 568)
  choose(tab, "Sky")
  expect not tab.overflows_horizontally(css("dialog"))
  expect is_in_sight(tab, "dialog h3, dialog .grid, dialog .face-tile", 320, 568)
  tab.click("Roll 3,600 times")
  wait(10s)
  expect not tab.overflows_horizontally(css("dialog, dialog div"))
}

test "playing again on a phone begins with the headline and the Pour button in sight" {
  set_time_limit(120s)
  tab = resume_game(12)
  tab.resize(390, 664)
  tab.click("Play again with new rivals")
  tab.click("Give it up")
  expect text_of(tab, ".brief h2") == "Pour a die that beats Ruby and loses to Sky"
  expect is_in_sight(tab, ".brief h2, #pour", 390, 664)
}

// Phones upright and sideways, a window that has been zoomed far in, and a laptop.
const screens = [
  (320, 568), (320, 200), (340, 640), (360, 640), (390, 664), (568, 320), (844, 390), (1366, 660),
]

type Hand = mouse | finger | keyboard

fn work(tab: BrowserTab, control: Str, hand: Hand) {
  match hand {
    :mouse => tab.click(control)
    :finger => tab.tap(control)
    :keyboard => tab.press_in(control, "enter")
  }
}

test "every dialog opens at its top and fits the screen's width, however it's opened" {
  set_time_limit(120s)
  tab = resume_game(11)
  hand = each(Hand.mouse, :finger, :keyboard)
  for (width, height) in screens {
    tab.resize(width, height)
    for control in ["How to play", "New game", css("#seat-cobalt")] {
      work(tab, control, hand)
      expect is_in_sight(tab, "dialog, dialog :is(h2, h3)", width, height)
      expect not tab.overflows_horizontally(css("dialog, dialog div"))
      tab.press("escape")
    }
  }
}

test "every new game begins with its headline in sight, however it's begun" {
  set_time_limit(120s)
  tab = open_game()
  hand = each(Hand.mouse, :finger, :keyboard)
  for (width, height) in screens {
    tab.resize(width, height)
    for (dice, control) in [(2, "New game"), (5, "New game"), (12, "Play again with new rivals")] {
      set_save(tab, saved_game(dice))
      work(tab, control, hand)
      if dice > 2 { work(tab, "Give it up", hand) }
      expect text_of(tab, ".vacant b") == "Honey" and is_in_sight(tab, ".brief h2", width, height)
    }
  }
}
