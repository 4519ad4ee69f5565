import test_tabs { css }
import ./player {
  choose_to_pour_again, forecast, let_pips_land, move_pip, open_game, plan, pour, resume_game,
  text_of,
}

with test_tabs

test "a plan says which halves of the challenge it meets, and by what score" {
  tab = open_game()
  expect forecast(tab) == ""
  tab.click("Plan it first")
  expect forecast(tab) == "Beat Ruby No 15–15 Lose to Sky No 15–15"
  move_pip(tab, 6, 1)
  move_pip(tab, 6, 1)
  move_pip(tab, 5, 2)
  expect text_of(tab, ".tray span") == "3 3 3 4 4 4"
  expect forecast(tab) == "Beat Ruby Yes 21–12 Lose to Sky Yes 12–21"
  expect text_of(tab, ".goal h3, .goal .stamp") == "Beat Ruby Yes Lose to Sky Yes"
  tab.click("Drop the plan")
  expect forecast(tab) == "" and tab.count(css(".stamp")) == 0
}

test "the forecast stays with the plan through a pour, while the grids judge what's poured" {
  tab = open_game()
  pour(tab, [1, 1, 1, 1, 1])
  tab.click("Plan it first")
  planned = "Beat Ruby No 6–30 Lose to Sky Yes 6–20"
  expect forecast(tab) == planned and text_of(tab, ".goal .stamp") == "No Yes"
  tab.press("space")
  let_pips_land(tab, 2)
  expect forecast(tab) == planned and text_of(tab, ".goal .stamp") == ""
  tab.press("escape")
  pour(tab, [1, 2, 3, 4, 5])
  expect forecast(tab) == planned and text_of(tab, ".goal .stamp") == "No No"
}

test "a plan for a die that's poured again begins as the old die, and shows its strength" {
  set_time_limit(120s)
  tab = resume_game(12)
  choose_to_pour_again(tab, "Jade")
  tab.click("Plan it first")
  expect text_of(tab, ".tray span") == "0 3 3 5 5 5"
  expect forecast(tab) == "Beat Mint Yes 15–12 Lose to Toffee Yes 15–17 Strength 32"
  expect text_of(tab, ".coach").starts_with("That’s the old Jade. To move a pip")
  for _ in 0..3 { tab.click("Hint") }
  expect tab.texts(css(".tray span")).sorted().join(" ") == "0 0 5 5 5 6"
  expect forecast(tab) == "Beat Mint Yes 15–12 Lose to Toffee Yes 13–16 Strength 33"
  expect text_of(tab, ".coach") == "This plan works. Now pour it!"
  expect text_of(tab, ".strength") == "strength 32" and text_of(tab, ".scorecard dd") == "0 3 – 32"

  pour(tab, [0, 0, 5, 5, 5])
  expect text_of(tab, ".brief h2") == "Stronger: from 32 to 33!"
}

test "a plan for Sky begins as the dealt die, and hints lead to one that works" {
  tab = resume_game(12)
  choose_to_pour_again(tab, "Sky")
  tab.click("Plan it first")
  expect text_of(tab, ".tray span") == "1 1 4 5 5 5"
  expect text_of(tab, ".coach").starts_with("That’s the old Sky. To move a pip")
  for _ in 0..3 { tab.click("Hint") }
  expect tab.texts(css(".tray span")).sorted().join(" ") == "0 1 2 6 6 6"
  expect forecast(tab) == "Beat Rose Yes 18–16 Lose to Cobalt Yes 15–17 Strength 34"
  expect text_of(tab, ".coach") == "This plan works. Now pour it!"
}

test "a plan that's no stronger says so, and one that breaks a link has no strength" {
  tab = resume_game(12)
  choose_to_pour_again(tab, "Mint")
  pour(tab, [1, 2, 3, 4, 5])
  expect text_of(tab, ".coach") == "That was 1 pip away from a die that works."
  tab.click("Plan it first")
  expect forecast(tab) == "Beat Cobalt Yes 17–14 Lose to Jade Yes 15–16 Strength 30"
  expect text_of(tab, ".coach") == "This plan keeps the circle, but makes it no stronger."
  move_pip(tab, 1, 5)
  expect forecast(tab) == "Beat Cobalt Yes 18–14 Lose to Jade No 17–16 Strength no circle"

  // The plan is for Mint alone.
  tab.click("Keep the old Mint")
  choose_to_pour_again(tab, "Rose")
  expect forecast(tab) == ""
}

test "a plan that's another die's twin says so, and shows no strength" {
  tab = resume_game(12)
  choose_to_pour_again(tab, "Mint")
  tab.click("Plan it first")
  expect forecast(tab) == "Beat Cobalt Yes 12–9 Lose to Jade Yes 12–15 Strength 32"
  tab.click("Hint")
  expect tab.texts(css(".tray span")).sorted().join(" ") == "2 2 3 4 5 5"
  expect forecast(tab) == "Beat Cobalt Yes 16–10 Lose to Jade Yes 12–16 Twin of Rose"
  plan(tab, [3, 3, 3, 3, 3, 6])
  expect forecast(tab) == "Beat Cobalt Yes 25–11 Lose to Jade Yes 11–15 Strength 44"

  // This one would break a link too.
  plan(tab, [5, 5, 5, 3, 3, 0])
  expect forecast(tab) == "Beat Cobalt Yes 20–13 Lose to Jade No 11–11 Twin of Jade"
  plan(tab, [5, 2, 5, 2, 5, 2])
  expect forecast(tab) == "Beat Cobalt Yes 12–9 Lose to Jade Yes 12–15 Strength 32"
}

test "a plan is called a twin while the circle is growing too" {
  set_time_limit(120s)
  tab = open_game()
  for faces in [[0, 0, 3, 3, 7], [0, 0, 1, 6, 6], [0, 0, 3, 5, 6]] {
    pour(tab, faces)
    tab.click("Widen the circle")
  }

  tab.click("Plan it first")
  plan(tab, [2, 2, 2, 3, 6, 6])
  expect forecast(tab) == "Beat Sky Yes 20–16 Lose to Lilac Yes 16–17 Twin of Ruby"
}
