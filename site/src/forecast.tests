import test_tabs { BrowserTab, css }
import ./player { let_pips_land, open_game, pour, resume_game, text_of }

with test_tabs

fn forecast(tab: BrowserTab) -> Text { text_of(tab, ".forecast p") }

fn move_pip(tab: BrowserTab, from: Int, to: Int) {
  for face in [from, to] { tab.click(css(".tray li:nth-child({face}) button")) }
}

test "a plan says which halves of the challenge it meets, and by what score" {
  tab = open_game()
  expect forecast(tab) == ""
  tab.click("Plan it first")
  expect forecast(tab) == "Beat Ruby No 15–15 Lose to Sky No 15–15"
  move_pip(tab, 6, 1)
  move_pip(tab, 6, 1)
  move_pip(tab, 5, 2)
  expect text_of(tab, ".tray span") == "3 3 3 4 4 4"
  expect forecast(tab) == "Beat Ruby Yes 21–12 Lose to Sky Yes 12–21"
  expect text_of(tab, ".goal h3, .goal .stamp") == "Beat Ruby Yes Lose to Sky Yes"
  tab.click("Drop the plan")
  expect forecast(tab) == "" and tab.count(css(".stamp")) == 0
}

test "the forecast stays with the plan through a pour, while the grids judge what's poured" {
  tab = open_game()
  pour(tab, [1, 1, 1, 1, 1])
  tab.click("Plan it first")
  planned = "Beat Ruby No 6–30 Lose to Sky Yes 6–20"
  expect forecast(tab) == planned and text_of(tab, ".goal .stamp") == "No Yes"
  tab.press("space")
  let_pips_land(tab, 2)
  expect forecast(tab) == planned and text_of(tab, ".goal .stamp") == ""
  tab.press("escape")
  pour(tab, [1, 2, 3, 4, 5])
  expect forecast(tab) == planned and text_of(tab, ".goal .stamp") == "No No"
}

test "on a phone the forecast and the faces are in sight together, and no button moves for them" {
  set_time_limit(120s)
  tab = resume_game(9)
  for (width, height) in [(390, 664), (340, 640), (1366, 660)] {
    tab.resize(width, height)
    buttons = tab.bounding_boxes(css("#pour, .aids button"))
    tab.click("Hint")
    expect tab.bounding_boxes(css("#pour, .aids button")) == buttons
    expect_plan_in_sight(tab, width, height)
    tab.click("Drop the plan")
  }
}

fn expect_plan_in_sight(tab: BrowserTab, width: Int, height: Int) {
  boxes = tab.bounding_boxes(css(".forecast p, .tray li"))
  expect boxes.size >= 8 and not tab.overflows_horizontally(css(".forecast"))
  for box in boxes {
    expect 0.0 <= box.y and box.y + box.height <= F64(height)
    expect 0.0 <= box.x and box.x + box.width <= F64(width)
  }
}
