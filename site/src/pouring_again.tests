// Pouring a die again, as the player sees it. repour.tests has the rule.
import test_tabs { BrowserTab, css, wait }
import ./player {
  choose, choose_to_pour_again, forecast, is_at_finale, let_pips_land, open_game, pips_left, pour,
  set_save, strongest_ever, text_of,
}
import ./sample_games { finished_save }

with test_tabs

const twelve = "Ember 2 3 4 4 4 4 Honey 3 3 3 4 4 4 Lilac 3 3 3 3 4 5 Ruby 2 2 2 3 6 6 "
  + "Toffee 0 2 2 5 6 6 Jade 0 3 3 5 5 5 Mint 2 2 2 5 5 5 Cobalt 2 2 2 2 5 8 "
  + "Sky 1 1 4 5 5 5 Rose 2 2 3 4 5 5 Lime 2 2 4 4 4 5 Pearl 1 4 4 4 4 4"

fn open_finale(has_places: Bool = true) -> BrowserTab {
  tab = open_game()
  set_save(tab, finished_save(has_places: has_places))
  tab
}

fn ring(tab: BrowserTab) -> Text { text_of(tab, ".seat b, .seat span") }

fn marked(tab: BrowserTab) -> Text { text_of(tab, ".seat:has(.offered) b") }

const no_single_pour = "No single pour can make this circle stronger."

test "each die of a saved circle is offered, with its count, or says why it isn't" {
  set_time_limit(120s)
  tab = open_finale(has_places: each(true, false))
  tab.reload()
  expect ring(tab) == twelve and text_of(tab, ".strength") == "strength 32"
  expect marked(tab) == "Lilac Ruby Toffee Jade Mint Cobalt Sky Rose Lime"
  expect tab.is_visible("Mint: 2 2 2 5 5 5, can be poured again")
    and not tab.is_visible(no_single_pour)
  for (name, count) in [
    ("Lilac", 7), ("Toffee", 20), ("Jade", 1), ("Mint", 33), ("Cobalt", 4), ("Rose", 12),
    ("Lime", 11), ("Ruby", 6), ("Sky", 2),
  ] {
    expect_dice_that_would_work(tab, name, count)
  }

  for name in ["Pearl", "Ember", "Honey"] {
    choose(tab, name)
    expect text_of(tab, ".offer") == "No die would be stronger here."
  }
}

test "a die's dialog offers no other pour while one is being poured again, and leaves the plan" {
  tab = open_finale()
  expect text_of(tab, ".offer, .duel h3")
    == "Choose any die in the circle. Take Ember, and Pearl beats it"
  expect text_of(tab, ".duel dt, .duel dd") == "Pearl 10 Ember 6 Ties 20"
  choose_to_pour_again(tab, "Mint")
  expect tab.has_text(css(".circle-so-far"), "Wider wins make it stronger.")

  tab.click("Hint")
  choose(tab, "Sky")
  expect text_of(tab, "dialog h3") == "Take Sky, and Cobalt beats it"
  expect text_of(tab, "dialog dt, dialog dd") == "Cobalt 17 Sky 16 Ties 3"
  expect text_of(tab, "dialog button") == "Roll 3,600 times Back to the funnel"
  tab.click("Back to the funnel")
  expect tab.texts(css(".tray span")).sorted().join(" ") == "2 2 3 4 5 5"
  expect text_of(tab, ".forecast p:last-child") == "Twin of Rose"
}

test "a die that works takes the old one's color and seat, and is saved at once" {
  set_time_limit(120s)
  tab = open_finale(has_places: each(true, false))
  choose_to_pour_again(tab, "Mint")
  expect text_of(tab, ".brief h2") == "Pour a die that beats Cobalt and loses to Jade"
  expect text_of(tab, ".brief p").starts_with("Old Mint: 2 2 2 5 5 5. Strength to pass: 32.")
  pour(tab, [3, 3, 3, 3, 3])
  expect text_of(tab, ".brief h2") == "Stronger: from 32 to 44!"
  expect text_of(tab, ".brief p") == "It beats Cobalt 25–11, and loses to Jade 11–15."
  expect text_of(tab, ".notice") == "" and tab.is_disabled("Keep the old Mint")

  if each(true, false) { tab.reload() } else { tab.press("space") }
  expect is_at_finale(tab) and ring(tab) == twelve.replace("Mint 2 2 2 5 5 5", "Mint 3 3 3 3 3 6")
  expect text_of(tab, ".strength") == "strength 44" and strongest_ever(tab) == "44"
}

test "misses and a stopped pour change no die, and count on the scorecard" {
  set_time_limit(120s)
  tab = open_finale()
  choose_to_pour_again(tab, "Mint")
  pour(tab, [0, 0, 3, 3, 5])
  expect text_of(tab, ".brief h2") == "That keeps the circle, but makes it no stronger."
  tab.click("Try again")
  pour(tab, [4, 3, 4, 3, 4])
  expect text_of(tab, ".brief h2") == "That’s Honey again. The circle needs a new die."
  tab.click("Try again")
  tab.press("space")
  let_pips_land(tab, 2)
  expect tab.is_disabled("Keep the old Mint")
  for _ in 0..2 { tab.press("escape") }
  expect text_of(tab, "#pour") == "Pour" and ring(tab) == twelve

  if each(true, false) { tab.click("Keep the old Mint") } else { tab.reload() }
  expect is_at_finale(tab) and ring(tab) == twelve
  expect text_of(tab, ".scorecard dd") == "3 0 12 32"
}

test "a twin of the old die misses, as does one that breaks a link, and neither stays on the bench" {
  set_time_limit(120s)
  tab = open_finale()
  choose_to_pour_again(tab, "Mint")
  pour(tab, [5, 2, 5, 2, 5])
  expect text_of(tab, ".brief h2") == "That’s Mint again. The circle needs a new die."
  tab.click("Try again")
  pour(tab, [0, 0, 3, 6, 6])
  expect text_of(tab, ".brief h2") == "That one doesn’t close the circle."
  tab.click("Keep the old Mint")
  choose_to_pour_again(tab, "Rose")
  expect text_of(tab, "#pour") == "Pour" and pips_left(tab) == 21
}

test "a die is taken though one of its links weakens" {
  tab = open_finale()
  choose_to_pour_again(tab, "Lilac")
  pour(tab, [2, 2, 3, 3, 3])
  expect text_of(tab, ".brief h2") == "Stronger: from 32 to 39!"
  expect text_of(tab, ".brief p") == "It beats Ruby 15–12, and loses to Honey 6–21."
}

test "a shorter circle has no die to pour again" {
  tab = open_game()
  pour(tab, [3, 3, 3, 4, 4])
  for name in ["Honey", "Ruby", "Sky"] {
    choose(tab, name)
    expect marked(tab) == "" and not tab.is_visible("Pour {name} again")
    tab.click("Back to the funnel")
  }
}

// Each step has a die's name, its first five faces, and the strength that it gives.
fn strengthen(tab: BrowserTab, from: Int, steps: [(Str, [Int; 5], Int)]) {
  var before = from
  for (name, faces, after) in steps {
    choose_to_pour_again(tab, name)
    pour(tab, faces)
    expect text_of(tab, ".brief h2") == "Stronger: from {before} to {after}!"
    tab.click("See the whole circle")
    before = after
  }
}

fn expect_dice_that_would_work(tab: BrowserTab, name: Str, count: Int) {
  choose_to_pour_again(tab, name)
  expect text_of(tab, ".brief p").ends_with(". {count} of the 331 possible dice would work.")
  tab.click("Keep the old {name}")
}

test "fourteen pours take the circle to where no single pour can make it stronger" {
  set_time_limit(300s)
  tab = open_finale()
  tab.click("Brisk")
  strengthen(tab, 32, [
    ("Mint", [3, 3, 3, 3, 3], 44),
    ("Jade", [0, 4, 4, 4, 4], 56),
    ("Toffee", [0, 1, 5, 5, 5], 65),
    ("Lilac", [2, 3, 3, 3, 3], 73),
    ("Rose", [0, 3, 4, 4, 5], 79),
    ("Cobalt", [2, 2, 2, 2, 6], 81),
  ])

  expect marked(tab) == "Ruby Sky"
    and not tab.is_visible(no_single_pour)
    and strongest_ever(tab) == "81"
  expect_dice_that_would_work(tab, "Ruby", 11)
  expect_dice_that_would_work(tab, "Sky", 14)
  strengthen(tab, 81, [("Sky", [1, 1, 1, 6, 6], 88)])
  choose_to_pour_again(tab, "Ruby")
  pour(tab, [1, 1, 1, 6, 6])
  expect text_of(tab, ".brief h2") == "That’s Sky again. The circle needs a new die."
  tab.click("Keep the old Ruby")

  strengthen(tab, 88, [
    ("Cobalt", [2, 2, 2, 2, 2], 96),
    ("Ruby", [2, 2, 2, 2, 6], 100),
    ("Rose", [0, 0, 4, 5, 6], 102),
    ("Sky", [0, 1, 1, 1, 8], 108),
    ("Lime", [0, 0, 5, 5, 5], 114),
    ("Rose", [0, 0, 0, 7, 7], 126),
    ("Sky", [1, 1, 1, 1, 1], 131),
  ])

  expect marked(tab) == "" and tab.is_visible(no_single_pour) and strongest_ever(tab) == "131"
  strongest = ring(tab)
  tab.reload()
  expect ring(tab) == strongest and tab.is_visible(no_single_pour)
}

test "the same die can be poured again and again" {
  set_time_limit(120s)
  tab = open_finale()
  choose_to_pour_again(tab, "Mint")
  pour(tab, [9, 3, 3, 2, 2])
  tab.press("space")
  choose_to_pour_again(tab, "Mint")
  expect text_of(tab, ".brief p").starts_with("Old Mint: 2 2 2 3 3 9. Strength to pass: 40.")
  pour(tab, [3, 3, 3, 3, 3])
  expect text_of(tab, ".brief h2") == "Stronger: from 40 to 44!"
}

test "a die that has been replaced is no longer a twin, and is only no stronger" {
  set_time_limit(120s)
  tab = open_finale()
  strengthen(tab, 32, [("Mint", [2, 2, 2, 3, 3], 40)])
  choose_to_pour_again(tab, "Mint")
  pour(tab, [2, 2, 2, 5, 5])
  expect text_of(tab, ".brief h2") == "That keeps the circle, but makes it no stronger."
  expect text_of(tab, ".coach") == "That was 4 pips away from a die that works."
  tab.click("Plan it first")
  expect forecast(tab) == "Beat Cobalt Yes 12–9 Lose to Jade Yes 12–15 Strength 32"
  expect text_of(tab, ".coach") == "This plan keeps the circle, but makes it no stronger."
}

test "a new Ruby takes the old one's seat, and is saved at once" {
  set_time_limit(120s)
  tab = open_finale(has_places: each(true, false))
  choose_to_pour_again(tab, "Ruby")
  pour(tab, [1, 2, 2, 2, 7])
  expect text_of(tab, ".brief h2") == "Stronger: from 32 to 36!"
  expect text_of(tab, ".brief p") == "It beats Toffee 16–14, and loses to Lilac 12–24."

  if each(true, false) { tab.reload() } else { tab.press("space") }
  expect is_at_finale(tab) and ring(tab) == twelve.replace("Ruby 2 2 2 3 6 6", "Ruby 1 2 2 2 7 7")
  expect text_of(tab, ".notice") == "" and text_of(tab, ".scorecard dd") == "1 0 12 36"
  choose(tab, "Ruby")
  expect text_of(tab, ".offer") == "No die would be stronger here."
  expect_dice_that_would_work(tab, "Lilac", 17)
}

test "Ruby stays as it was dealt after a die that's no stronger, or its own twin" {
  set_time_limit(120s)
  tab = open_finale()
  choose_to_pour_again(tab, "Ruby")
  pour(tab, [1, 2, 2, 3, 6])
  expect text_of(tab, ".brief h2") == "That keeps the circle, but makes it no stronger."
  tab.click("Try again")
  pour(tab, [6, 2, 3, 2, 6])
  expect text_of(tab, ".brief h2") == "That’s Ruby again. The circle needs a new die."
  if each(true, false) { tab.click("Keep the old Ruby") } else { tab.reload() }
  expect is_at_finale(tab) and ring(tab) == twelve
}

test "Ruby can be poured again as often as it's offered" {
  set_time_limit(120s)
  tab = open_finale()
  strengthen(tab, 32, [("Ruby", [0, 2, 2, 3, 7], 33)])
  expect tab.is_visible("Ruby: 0 2 2 3 7 7, can be poured again")
  expect_dice_that_would_work(tab, "Ruby", 5)
  strengthen(tab, 33, [("Ruby", [2, 2, 3, 3, 3], 36)])
  tab.reload()
  expect ring(tab) == twelve.replace("Ruby 2 2 2 3 6 6", "Ruby 2 2 3 3 3 8")
}

// Steady's 3.8 beats a second make 18 in 4.9 seconds, and the first pip lands on the third.
test "a die is poured again at the twelfth die's pace" {
  tab = open_finale()
  choose_to_pour_again(tab, "Mint")
  tab.press("space")
  wait(4900ms)
  expect pips_left(tab) == 5
}

test "the keyboard goes to the pour, and comes back to the die that it chose" {
  set_time_limit(120s)
  tab = open_finale()
  key = each("space", "enter")
  tab.press_in(css("#seat-mint"), key)
  tab.press_in("Pour Mint again", key)
  expect tab.is_focused("Pour")
  tab.press_in("Keep the old Mint", key)
  expect tab.is_focused(css("#seat-mint"))

  tab.press_in("Pour Mint again", key)
  pour(tab, [3, 3, 3, 3, 3])
  tab.press(key)
  expect tab.is_focused(css("#seat-mint")) and text_of(tab, "[aria-current=true] b") == "Mint"
  expect text_of(tab, ".duel h3") == "Take Mint, and Jade beats it"
}

test "How to play explains pouring again" {
  tab = open_game()
  tab.click("How to play")
  expect tab.has_text(css("dialog"), "choose a marked die to pour it again")
}
