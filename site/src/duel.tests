import test_tabs { css, wait }
import ./player { open_game, pour, text_of }

with test_tabs

fn number(text: Str) -> Int {
  text.replace(",", "").to_int() else panic("that isn't a number")
}

test "choosing a die shows the one before it in the circle, if there's one yet" {
  tab = open_game()
  expect tab.is_disabled("Ruby: 2 2 2 3 6 6")
  pour(tab, [3, 3, 3, 4, 4])
  tab.click("Ruby: 2 2 2 3 6 6")
  expect text_of(tab, ".duel h3") == "Take Ruby, and Honey beats it"
  expect text_of(tab, ".duel dd") == "21 12 3"
  tab.click("Back to the funnel")
  expect tab.count(css(".duel")) == 0
}

test "a die can't be chosen in the middle of a pour" {
  tab = open_game()
  expect not tab.is_disabled("Sky: 1 1 4 5 5 5")
  tab.press("space")
  expect tab.is_disabled("Sky: 1 1 4 5 5 5")
}

test "the rolls add up, even if they're started twice, and the chart ends at the lead" {
  tab = open_game()
  tab.click("Sky: 1 1 4 5 5 5")
  tab.click("Roll 3,600 times")
  wait(4s)
  tab.click("Roll 3,600 times")
  wait(10s)
  [wins, losses] = tab.texts(css(".roller b")).map(text => number(text)) else panic("there are two")
  expect wins + losses == 3600 and 1850 < wins < 2150
  expect tab.has_text(css("figcaption"), "Ruby’s lead after 3,600 rolls, 0 tied.")
  expect text_of(tab, ".chart text") == "even +400"

  // The chart is 90 high, and runs from a lead of 500 down to one of -60.
  end = F64(500 - (wins - losses)) * 90.0 / 560.0
  expect (tab.attribute(css("polyline"), "points") else "").ends_with(" 300,{end.to_fixed(1)}")
}
