import test_tabs { css, wait }
import ./player { let_pips_land, open_game, pips_left, pour, text_of }

with test_tabs

test "nothing pours until the player says so, and each press then turns up a new face" {
  tab = open_game()
  wait(3s)
  expect pips_left(tab) == 21 and tab.count(css(".bead")) == 21
  tab.click("Pour")
  let_pips_land(tab, 4)
  tab.click("Turn the die")
  let_pips_land(tab, 1)
  tab.press("enter")
  let_pips_land(tab, 2)
  tab.click(css(".alcove"))
  let_pips_land(tab, 3)
  expect text_of(tab, ".tray li") == "4 1 2 3 0 0"
  expect tab.count(css(".bead")) == 11 and tab.count(css(".side.up .pip")) == 3
  expect text_of(tab, ".funnel text") == "11 to pour 3 on face 4"
}

test "the sixth face gets whatever remains" {
  tab = open_game()
  pour(tab, [1, 0, 2, 1, 3])
  expect text_of(tab, ".tray li") == "1 0 2 1 3 14"
  expect tab.count(css(".tray .pip")) == 21
}

test "a press that just misses the last pip leaves the die on the bench" {
  tab = open_game()
  tab.press("space")
  let_pips_land(tab, 21)
  tab.press("space")
  wait(1s)
  expect text_of(tab, ".tray li") == "21 0 0 0 0 0"
  tab.click("Try again")
  expect pips_left(tab) == 21
}

test "Escape puts the pips back in the funnel" {
  tab = open_game()
  tab.press("space")
  let_pips_land(tab, 5)
  tab.press("escape")
  wait(20s)
  expect pips_left(tab) == 21 and tab.is_visible("Pour")
}

test "a pour waits while its tab is hidden" {
  tab = open_game()
  tab.press("space")
  let_pips_land(tab, 2)
  tab.hide()
  wait(1m)
  tab.show()
  wait(200ms)
  expect pips_left(tab) == 19
}

test "five presses before a pip lands leave all 21 to the sixth face" {
  tab = open_game()
  tab.press("space")
  for _ in 0..5 { tab.press("space") }
  expect pips_left(tab) == 21 and text_of(tab, "#pour") == "The sixth face gets the rest"
  let_pips_land(tab, 21)
  expect text_of(tab, "#pour") == "Setting…"
  wait(1s)
  expect text_of(tab, "#pour") == "Try again" and text_of(tab, ".tray li") == "0 0 0 0 0 21"
  expect text_of(tab, ".brief p") == "It loses to Ruby 6–30, and loses to Sky 6–30."
  expect text_of(tab, ".coach") == "That was 12 pips away from a die that works."
}
