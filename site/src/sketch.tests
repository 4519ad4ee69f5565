import test_tabs { BrowserTab, css, wait }
import ./player { let_pips_land, open_game, pour, resume_game, text_of }

with test_tabs

test "a plan is tried out in the grids, and closes nothing until it's poured" {
  tab = open_game()
  tab.click("Plan it first")
  expect text_of(tab, ".totals dd") == "15 15 6 15 15 6" and not tab.is_disabled("Hint")
  tab.click("Face 6, 6 pips")
  tab.click("Face 2, 2 pips")
  expect text_of(tab, ".tray span") == "1 3 3 4 5 5"
  expect text_of(tab, ".totals dd") == "18 16 2 12 15 9"
  expect text_of(tab, ".coach") == "This plan works. Now pour it!" and tab.is_disabled("Hint")
  expect text_of(tab, ".vacant b") == "Honey"

  // Space pours, though a face was the last thing clicked.
  pour(tab, [1, 3, 3, 4, 5])
  expect text_of(tab, ".tray span") == "1 of 1 3 of 3 3 of 3 4 of 4 5 of 5 5 of 5"
  tab.click("Widen the circle")
  expect text_of(tab, ".tray span") == "0 0 0 0 0 0"
}

test "a pip that's put back on its own face leaves the plan as it was" {
  tab = open_game()
  tab.click("Plan it first")
  tab.click("Face 3, 3 pips")
  expect text_of(tab, ".coach") == "Now choose the face to put that pip on."
  tab.click("Face 3, 3 pips")
  expect text_of(tab, ".tray span") == "1 2 3 4 5 6"
  expect text_of(tab, ".coach") == "To move a pip, choose its face and then another."
}

test "a blank face has no pip to give, and a pip that's in the hand at a pour goes back" {
  tab = open_game()
  tab.click("Plan it first")
  tab.click("Face 1, 1 pip")
  tab.click("Face 2, 2 pips")
  expect tab.is_disabled("Face 1, 0 pips")
  tab.click("Face 6, 6 pips")
  expect not tab.is_disabled("Face 1, 0 pips") and tab.count(css(".tray .lit")) == 1
  tab.press("space")
  expect tab.is_disabled("Hint")
  tab.press("escape")
  expect text_of(tab, ".tray span") == "0 3 3 4 5 6" and tab.count(css(".tray .lit")) == 0
  tab.click("Drop the plan")
  expect text_of(tab, ".totals dd") == "0 0 0 0 0 0"
}

test "after a miss, the hints mend that die a pip at a time" {
  tab = open_game()
  pour(tab, [2, 2, 2, 2, 6])
  expect text_of(tab, ".coach") == "That was 2 pips away from a die that works."
  tab.click("Hint")
  expect text_of(tab, ".coach") == "A pip moved from face 5 to face 4. That leaves 1 pip to move."
  expect text_of(tab, ".tray span") == "2 2 2 3 5 7"
  tab.click("Hint")
  expect text_of(tab, ".coach") == "This plan works. Now pour it!"
}

test "in the last challenge too, a miss takes as many hints as it was pips away" {
  tab = resume_game(11)
  pour(tab, [2, 1, 6, 1, 2])
  expect text_of(tab, ".coach") == "That was 5 pips away from a die that works."
  for _ in 0..5 { tab.click("Hint") }
  expect text_of(tab, ".coach") == "This plan works. Now pour it!"
}

test "a pour shows the pips that its plan still wants, and where to cut" {
  tab = open_game()
  tab.click("Plan it first")
  tab.press("space")
  let_pips_land(tab, 1)
  expect tab.count(css(".cut")) == 2
  tab.press("space")
  let_pips_land(tab, 1)
  expect tab.count(css(".side.up .pip")) == 1 and tab.count(css(".side.up .socket")) == 1
  expect tab.count(css(".bead.cue")) == 4
}

test "a blank face has a cut of its own, or doubles the one before it" {
  tab = open_game()
  tab.click("Plan it first")
  for from in ["Face 1, 1 pip", "Face 2, 2 pips", "Face 2, 1 pip"] {
    tab.click(from)
    tab.click(css(".tray li:last-child button"))
  }

  tab.press("space")
  wait(500ms)
  expect tab.texts(css(".cut")) == ["×2"]
}

test "pressing as each red line reaches the pointers pours the plan" {
  tab = open_game()
  tab.click("Hint")
  tab.press("space")
  for _ in 0..5 {
    // The pointers are at 326, and a line falls less than 20 in a frame.
    while lowest_cut(tab) < 306.0 { wait(100ms) }
    tab.press("space")
    wait(200ms)
  }

  wait(2s)
  expect text_of(tab, ".tray span") == "0 of 0 2 of 2 3 of 3 4 of 4 5 of 5 7 of 7"
}

fn lowest_cut(tab: BrowserTab) -> F64 {
  lowest = css(".pointers + .cut")
  if tab.count(lowest) == 0 { return 0.0 }
  transform = tab.attribute(lowest, "transform") else panic("a cut has a transform")
  transform.replace("translate(0 ", "").replace(")", "").to_float() else panic("it has no height")
}
