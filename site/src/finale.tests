import test_tabs { css }
import ./player { dice_on, pour, resume_game, text_of }

with test_tabs

test "the twelfth die ends the game, and every die then has one that beats it" {
  tab = resume_game(11)
  pour(tab, [4, 4, 4, 4, 4])
  tab.click("See the whole circle")
  expect text_of(tab, ".brief h2") == "12 dice, and none of them is the best"
  names = tab.texts(css(".seat b"))
  expect names.join(" ") == "Ember Honey Lilac Ruby Toffee Jade Mint Cobalt Sky Rose Lime Pearl"
  for at, name in names {
    tab.click(css(".seat.color-{name.lower_ascii()}"))
    expect text_of(tab, ".duel h3") == "Take {name}, and {names[(at + 11) % 12]} beats it"
  }
}

test "a finished circle stays until the player gives it up" {
  tab = resume_game(12)
  tab.press("space")
  tab.click("New game")
  tab.click("Keep it")
  tab.reload()
  expect tab.count(css(".seat")) == 12
  tab.click("Play again with new rivals")
  tab.click("Give it up")
  expect text_of(tab, ".seat b") == "Ruby Sky Honey"
}

test "Play again asks before it clears the twelve dice away" {
  tab = resume_game(12)
  twelve = text_of(tab, ".seat")
  tab.click("Play again with new rivals")
  expect tab.is_visible("Give up this circle?")
  if each(false, true) { tab.press("escape") } else { tab.click("Keep it") }
  expect text_of(tab, ".seat") == twelve
  tab.reload()
  expect text_of(tab, ".seat") == twelve

  tab.click("Play again with new rivals")
  tab.click("Give it up")
  expect text_of(tab, ".seat b") == "Ruby Sky Honey"
  expect text_of(tab, ".notice") == ""
  expect not text_of(tab, ".seat span").starts_with("2 2 2 3 6 6 1 1 4 5 5 5")
  tab.press("space")
  expect text_of(tab, "#pour") == "Turn the die"
}

test "Escape and Space at the finale leave the twelve dice" {
  tab = resume_game(11)
  pour(tab, [4, 4, 4, 4, 4])
  twelve = dice_on(tab)
  tab.click("See the whole circle")
  tab.press("escape")
  tab.press("space")
  expect twelve.size == 12 and dice_on(tab) == twelve
}
