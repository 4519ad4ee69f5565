import ./ladder { first_rivals, first_standing, random_rivals }
import ./player { whole_game }

const hopeless = Die { faces: [0, 0, 0, 0, 0, 21] }

fn five_dice() -> Progress {
  history = whole_game[..5].map(faces => Die { faces })
  Progress { history, order: [:ruby, :mint, :sky, :honey, :lilac] }
}

fn names(saved: Progress) -> Text? {
  saved.circle().map(circle => circle.pieces.map(piece => piece.name()).join(" "))
}

test "a damaged history is followed as far as it's sound" {
  expect Progress {}.standing() is none
  expect Progress { history: first_rivals.reversed() }.standing() is none
  expect Progress { history: first_rivals + [hopeless] }.standing() == first_standing(first_rivals)

  var saved = five_dice()
  if each(false, true) { saved.order.clear() }
  expect names(saved) == "Ruby Mint Sky Honey Lilac"
  saved.history[4] = hopeless
  expect names(saved) == "Sky Honey Ruby Mint"
  saved.history[3] = hopeless
  expect names(saved) == "Ruby Sky Honey"
}

test "a damaged order is followed as far as it's sound" {
  saved = five_dice()
  expect names(Progress { ..saved, order: saved.order + [Color.lilac] }) == "Sky Honey Ruby Mint"
  expect names(Progress { ..saved, order: saved.order + [Color.pearl] }) == names(saved)
  expect names(Progress { ..saved, order: [:ruby, :sky, :honey, :lilac] }) == "Ruby Sky Honey"
  expect Progress { ..saved, order: saved.order.reversed() }.standing()
    == first_standing(first_rivals)
}

test "a circle isn't saved over another game, or over one that's as long" {
  circle = Progress { history: five_dice().history[..3] }.circle() else panic("it's sound")
  history =
    each(random_rivals(1, circle.pieces), first_rivals + [Die { faces: [1, 4, 4, 4, 4, 4] }])
  var saved = Progress { history }
  saved.keep(circle)
  expect saved == Progress { history, longest_circle: 3 }
}
