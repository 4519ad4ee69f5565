// What fits and what's in sight, on screens of many sizes. These all run in Chromium.
import test_tabs { BrowserTab, css, open_blank_tab, wait }
import ./player {
  choose, choose_to_pour_again, forecast, is_at_finale, mint_replaced, notice, open_game, plan,
  resume_game, set_save, text_of,
}
import ./sample_games { finished_save, other_game, other_mint, save_of, saved_game, whole_game }

with test_tabs

// Whether each match is wholly inside the window, and inside any dialog that's open.
fn is_in_sight(tab: BrowserTab, selector: Str, width: Int, height: Int) -> Bool {
  frames = if tab.count(css("dialog[open]")) > 0 { tab.bounding_boxes(css("dialog")) } else { [] }
  tab.bounding_boxes(css(selector)).all(
    box => 0.0 <= box.x
      and box.x + box.width <= F64(width)
      and 0.0 <= box.y
      and box.y + box.height <= F64(height)
      and frames.all(frame => frame.y <= box.y and box.y + box.height <= frame.y + frame.height)
  )
}

test "the page fits a phone, a tablet and a laptop, with its button in sight" {
  set_time_limit(120s)
  tab = resume_game(11)
  for (width, height) in [(340, 640), (768, 1024), (1030, 768), (1366, 660)] {
    tab.resize(width, height)
    expect not tab.overflows_horizontally(css("html"))
    expect tab.bounding_box(css(".ring")).width > 240.0
    button = tab.bounding_box(css("#pour"))
    expect button.y + button.height < F64(height)
  }
}

test "Sky's dialog opens at its title on the narrowest phone, and its grid and dice fit" {
  set_time_limit(120s)
  tab = open_game()
  tab.resize(320, 568)
  choose(tab, "Sky")
  expect not tab.overflows_horizontally(css("dialog"))
  expect is_in_sight(tab, "dialog h3, dialog .grid, dialog .face-tile", 320, 568)
  tab.click("Roll 3,600 times")
  wait(10s)
  expect not tab.overflows_horizontally(css("dialog, dialog div"))
}

test "playing again on a phone begins with the headline and the Pour button in sight" {
  set_time_limit(120s)
  tab = resume_game(12)
  tab.resize(390, 664)
  tab.click("Play again with new rivals")
  tab.click("Give it up")
  expect text_of(tab, ".brief h2") == "Pour a die that beats Ruby and loses to Sky"
  expect is_in_sight(tab, ".brief h2, #pour", 390, 664)
}

// Phones upright and sideways, a window that has been zoomed far in, and a laptop.
const screens = [
  (320, 568), (320, 200), (340, 640), (360, 640), (390, 664), (568, 320), (844, 390), (1366, 660),
]

type Hand = mouse | finger | keyboard

fn work(tab: BrowserTab, control: Str, hand: Hand) {
  match hand {
    :mouse => tab.click(control)
    :finger => tab.tap(control)
    :keyboard => tab.press_in(control, "enter")
  }
}

test "every dialog opens at its top and fits the screen's width, however it's opened" {
  set_time_limit(120s)
  tab = resume_game(11)
  hand = each(Hand.mouse, :finger, :keyboard)
  for (width, height) in screens {
    tab.resize(width, height)
    for (control, title) in [
      ("How to play", "Rock, paper, scissors, with dice"),
      ("New game", "Give up this circle?"),
      (css("#seat-cobalt"), "Take Cobalt, and Mint beats it"),
    ] {
      work(tab, control, hand)
      expect text_of(tab, "dialog :is(h2, h3)") == title
      expect is_in_sight(tab, "dialog, dialog :is(h2, h3)", width, height)
      expect not tab.overflows_horizontally(css("dialog, dialog div"))
      tab.press("escape")
    }
  }
}

test "every new game begins with its headline in sight, however it's begun" {
  set_time_limit(120s)
  tab = open_game()
  hand = each(Hand.mouse, :finger, :keyboard)
  for (width, height) in screens {
    tab.resize(width, height)
    for (dice, control) in [(2, "New game"), (5, "New game"), (12, "Play again with new rivals")] {
      set_save(tab, saved_game(dice))
      work(tab, control, hand)
      if dice > 2 { work(tab, "Give it up", hand) }
      expect text_of(tab, ".vacant b") == "Honey" and is_in_sight(tab, ".brief h2", width, height)
    }
  }
}

const plan_parts = ".forecast p, .tray li"

test "on a phone the forecast and the faces are in sight together, and no button moves for them" {
  set_time_limit(120s)
  dice = each(9, 12)
  tab = resume_game(dice)
  if dice == 12 { choose_to_pour_again(tab, "Jade") }
  for (width, height) in [(390, 664), (340, 640), (1366, 660)] {
    tab.resize(width, height)
    buttons = tab.bounding_boxes(css("#pour, .aids button"))
    tab.click("Hint")
    expect tab.bounding_boxes(css("#pour, .aids button")) == buttons
    expect tab.bounding_boxes(css(plan_parts)).size >= 8
      and is_in_sight(tab, plan_parts, width, height)
    expect not tab.overflows_horizontally(css(".forecast"))
    tab.click("Drop the plan")
  }
}

test "on a phone a twin's name is in sight with the faces" {
  set_time_limit(120s)
  tab = resume_game(12)
  choose_to_pour_again(tab, "Mint")
  tab.click("Plan it first")
  plan(tab, [0, 2, 2, 5, 6, 6])
  expect forecast(tab).ends_with("Twin of Toffee")
  for (width, height) in [(390, 664), (320, 568)] {
    tab.resize(width, height)
    expect tab.bounding_boxes(css(plan_parts)).size == 9
      and is_in_sight(tab, plan_parts, width, height)
    expect not tab.overflows_horizontally(css(".forecast"))
  }
}

test "a finger can choose a die to pour again, and finds the whole bench in sight" {
  set_time_limit(120s)
  tab = open_blank_tab()
  tab.add_touch_screen()
  tab.resize(390, 664)
  tab.visit("/")
  set_save(tab, finished_save())
  tab.tap(css("#seat-cobalt"))
  expect is_in_sight(tab, ".offer button", 390, 664) and not tab.overflows_horizontally(css("html"))

  tab.scroll_by(css("html"), 0.0, 400.0)
  tab.tap("Pour Cobalt again")
  tab.tap("Hint")
  expect is_in_sight(tab, ".brief", 390, 664) and is_in_sight(tab, ".bench", 390, 664)
  expect not tab.overflows_horizontally(css(".aids"))

  tab.tap("Pour")
  tab.tap("Stop pouring")
  tab.tap("Keep the old Cobalt")
  expect is_at_finale(tab) and text_of(tab, ".scorecard dd") == "1 1 12 32"
}

test "the notice comes into sight, covers no control, and leaves the pour's button where it was" {
  set_time_limit(120s)
  tab = resume_game(4)
  set_save(tab, save_of(other_mint))
  for (width, height) in [(340, 640), (390, 844), (710, 900), (768, 1024), (1366, 660)] {
    tab.resize(width, height)
    tab.click("Dismiss")
    button = tab.bounding_box(css("#pour"))
    tab.scroll_by(css("html"), 0.0, 2000.0)
    set_save(tab, save_of(other_game[..2]))
    set_save(tab, save_of(whole_game[..4]))
    set_save(tab, save_of(other_mint))
    expect notice(tab) == mint_replaced

    expect is_in_sight(tab, ".notice", width, height)
    expect not tab.overflows_horizontally(css("html"))
    box = tab.bounding_box(css(".notice"))
    controls = tab.bounding_boxes(css(".masthead button, main button, .alcove"))
    expect not controls.any(control => control.overlaps(box))

    tab.scroll_by(css("html"), 0.0, -2000.0)
    expect tab.bounding_box(css("#pour")) == button
  }
}
