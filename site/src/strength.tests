import test_tabs
import ./player { open_game, pour, resume_game, text_of }

with test_tabs

// The links are won 20–16, 21–12 and 21–12.
test "a circle shows its strength when it closes, and has none while it's open" {
  tab = open_game()
  expect text_of(tab, ".strength") == ""
  pour(tab, [3, 3, 3, 4, 4])
  expect text_of(tab, ".strength") == "strength 22"
  expect text_of(tab, ".coach").ends_with(" The circle’s strength is 22.")
  tab.click("Widen the circle")
  expect text_of(tab, ".strength") == ""
}

test "the finale shows the circle's strength" {
  expect text_of(resume_game(12), ".strength") == "strength 32"
}
