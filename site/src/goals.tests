import test_tabs { BrowserTab, css }
import ./player { let_pips_land, open_game, pour, resume_game, text_of }

with test_tabs

// Each row of a grid, with the initial of each cell's winner, or T for a tie.
fn rows(tab: BrowserTab, goal: Int) -> List<Text> {
  winners = tab.texts(css(".goal:nth-child({goal}) tbody td"))
  winners.chunks(6).map(row => row.map(name => Text(name.first_bytes(1))).join(""))
}

test "the grids show the winner of every pair of rolls" {
  tab = open_game()
  pour(tab, [4, 2, 5, 3, 4])
  expect text_of(tab, ".goal:nth-child(1) th") == "2 2 2 3 6 6 4 2 5 3 4 3"
  expect rows(tab, 1) == ["HHHHRR", "TTTRRR", "HHHHRR", "HHHTRR", "HHHHRR", "HHHTRR"]
  expect text_of(tab, ".goal:nth-child(2) th") == "1 1 4 5 5 5 4 2 5 3 4 3"
  expect rows(tab, 2) == ["HHTSSS", "HHSSSS", "HHHTTT", "HHSSSS", "HHTSSS", "HHSSSS"]
  expect text_of(tab, ".totals dt, .totals dd") == "Honey 18 Ruby 13 Ties 5 Honey 13 Sky 18 Ties 5"
  expect text_of(tab, ".ahead dt") == "Honey Sky"
  expect text_of(tab, ".goal h3, .stamp") == "Beat Ruby Yes Lose to Sky Yes"
  expect text_of(tab, ".brief h2") == "You’ve closed a circle of 3!"
  expect text_of(tab, ".brief p") == "It beats Ruby 18–13, and loses to Sky 13–18."
}

test "the grids fill in as the pips land, and don't judge half a die" {
  tab = open_game()
  tab.press("space")
  let_pips_land(tab, 3)
  tab.press("space")
  let_pips_land(tab, 2)
  expect rows(tab, 1) == ["HHHTRR", "TTTRRR", "", "", "", ""]
  expect text_of(tab, ".totals dd") == "3 5 4 4 8 0"
  expect tab.count(css(".stamp")) == 0
}

test "an even match is neither a win nor a loss" {
  tab = open_game()
  pour(tab, [1, 2, 3, 4, 5])
  expect text_of(tab, ".stamp") == "No No"
  expect text_of(tab, ".brief p") == "It is even with Ruby 15–15, and is even with Sky 15–15."
}

test "meeting half the challenge isn't enough, and the same challenge comes back" {
  tab = open_game()
  pour(tab, [1, 1, 1, 1, 1])
  expect text_of(tab, ".stamp") == "No Yes"
  expect text_of(tab, ".brief h2") == "That one doesn’t close the circle."
  tab.click("Try again")
  expect text_of(tab, ".brief h2") == "Pour a die that beats Ruby and loses to Sky"
  expect text_of(tab, ".brief p") == "46 of the 331 possible dice would close this circle."
}

test "a die that's already in the circle is named, when it's poured and when it's planned" {
  tab = resume_game(3)
  pour(tab, [4, 3, 4, 3, 4])
  expect text_of(tab, ".brief h2") == "That’s Honey again. The circle needs a new die."
  tab.click("Plan it first")
  expect text_of(tab, ".coach") == "That’s Honey again, and the circle needs a new die."
}
