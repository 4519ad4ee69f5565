import test_tabs { css }
import ./player { dice_on, pour, resume_game, text_of }

with test_tabs

test "the twelfth die ends the game, and every die then has one that beats it" {
  tab = resume_game(11)
  pour(tab, [4, 4, 4, 4, 4])
  twelve = dice_on(tab)
  tab.click("See the whole circle")
  expect dice_on(tab) == twelve
  expect text_of(tab, ".brief h2") == "12 dice, and none of them is the best"
  names = tab.texts(css(".seat b"))
  expect names.join(" ") == "Ember Honey Lilac Ruby Toffee Jade Mint Cobalt Sky Rose Lime Pearl"
  for at, name in names {
    tab.click(css(".seat.color-{name.lower_ascii()}"))
    expect text_of(tab, ".duel h3") == "Take {name}, and {names[(at + 11) % 12]} beats it"
  }
}
