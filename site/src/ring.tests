import test_tabs { css }
import ./player { open_game, pour, text_of }

with test_tabs

test "the seats run clockwise from Ruby's" {
  seating = Seating { count: 4, anchor: 2 }
  expect List.filled_by(4, seat => seating.angle(seat)) == [300.0, 390.0, 120.0, 210.0]
}

test "the circle has an empty seat until the right die is poured, and then opens again" {
  tab = open_game()
  expect text_of(tab, ".seat > *") == "Ruby 2 2 2 3 6 6 Sky 1 1 4 5 5 5 Honey ? ? ? ? ? ?"
  expect text_of(tab, ".arrow text") == "20–16" and tab.count(css(".arrow.wanted")) == 2

  pour(tab, [4, 3, 4, 3, 4])
  expect text_of(tab, ".seat > *") == "Ruby 2 2 2 3 6 6 Sky 1 1 4 5 5 5 Honey 3 3 3 4 4 4"
  expect text_of(tab, ".arrow text") == "20–16 21–12 21–12" and text_of(tab, ".hub b") == "3"
  expect tab.count(css(".confetti")) == 1

  tab.click("Widen the circle")
  expect text_of(tab, ".seat b") == "Sky Honey Ruby Mint" and text_of(tab, ".hub b") == "4"
  expect text_of(tab, ".arrow text") == "21–12 21–12"
  expect text_of(tab, ".brief h2") == "Pour a die that beats Sky and loses to Ruby"
}

test "a die that fails takes no seat" {
  tab = open_game()
  pour(tab, [1, 1, 1, 1, 1])
  expect text_of(tab, ".vacant b") == "Honey" and tab.count(css(".confetti")) == 0
}

// The seats are at 120° and 240°, and an arrow stops 30° short of each.
test "the arrow runs from Ruby to Sky, and has its head at Sky's end" {
  tab = open_game()
  expect tab.attribute(css(".arrow:not(.wanted) .shaft"), "d")
    == "M 17.89 31.24 A 36 36 0 0 1 -17.89 31.24"
  head = tab.attribute(css(".arrow:not(.wanted) .shaft + path"), "transform") else ""
  expect head.starts_with("rotate(209.")
}
