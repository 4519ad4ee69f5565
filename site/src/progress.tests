import json
import ./ladder { first_rivals, first_standing, random_rivals }
import ./sample_games { circle_of, finished_circle, poured_again, progress_of, whole_game }

const hopeless = Die { faces: [0, 0, 0, 0, 0, 21] }

fn five_dice() -> Progress {
  Progress { ..progress_of(whole_game[..5]), order: [:ruby, :mint, :sky, :honey, :lilac] }
}

fn names(saved: Progress) -> Text? {
  saved.circle().map(circle => circle.pieces.map(piece => piece.name()).join(" "))
}

test "a damaged history is followed as far as it's sound" {
  expect Progress {}.standing() is none
  expect Progress { history: first_rivals.reversed() }.standing() is none
  expect Progress { history: first_rivals + [hopeless] }.standing() == first_standing(first_rivals)

  var saved = five_dice()
  if each(false, true) { saved.order.clear() }
  expect names(saved) == "Ruby Mint Sky Honey Lilac"
  saved.history[4] = hopeless
  expect names(saved) == "Sky Honey Ruby Mint"
  saved.history[3] = hopeless
  expect names(saved) == "Ruby Sky Honey"
}

test "a damaged order is followed as far as it's sound" {
  saved = five_dice()
  expect names(Progress { ..saved, order: saved.order + [Color.lilac] }) == "Sky Honey Ruby Mint"
  expect names(Progress { ..saved, order: saved.order + [Color.pearl] }) == names(saved)
  expect names(Progress { ..saved, order: [:ruby, :sky, :honey, :lilac] }) == "Ruby Sky Honey"
  expect Progress { ..saved, order: saved.order.reversed() }.standing()
    == first_standing(first_rivals)
}

test "a circle isn't saved over another game, or over one that's as long" {
  circle = circle_of(whole_game[..3])
  history =
    each(random_rivals(1, circle.pieces), first_rivals + [Die { faces: [1, 4, 4, 4, 4, 4] }])
  var saved = Progress { history }
  saved.keep(circle)
  expect saved == Progress { history, longest_circle: 3 }
}

test "of two finished circles the stronger is kept whole, or else the one that was saved first" {
  start = finished_circle()
  rose = poured_again(start, :rose, [0, 4, 4, 4, 4, 5]) else panic("it gives 40")
  mint = poured_again(start, :mint, [2, 2, 2, 3, 3, 9]) else panic("it gives 40")
  best = poured_again(start, :mint, [3, 3, 3, 3, 3, 6]) else panic("it gives 44")
  for (first, second, kept, record) in [
    (rose, mint, rose, 40),
    (mint, rose, mint, 40),
    (rose, best, best, 44),
    (best, rose, best, 44),
    (rose, start, rose, 40),
  ] {
    var saved = progress_of(whole_game)
    saved.keep(first)
    saved.keep(second)
    expect saved.circle() == kept and saved.strongest_ever() == record
  }
}

test "a shorter circle isn't replaced by one that's as long and stronger" {
  var saved = Progress { history: first_rivals + [Die { faces: [1, 3, 3, 4, 5, 5] }] }
  was = saved.circle() else panic("it's sound")
  circle = circle_of(whole_game[..3])
  expect strength(circle.pieces) > strength(was.pieces)
  saved.keep(circle)
  expect saved.circle() == was
}

// The first game's circle, with another Ruby and Sky.
fn with_poured_rivals() -> Progress {
  var saved = Progress {}
  saved.keep(finished_circle())
  saved.history[0] = Die { faces: [1, 2, 2, 2, 7, 7] }
  saved.history[1] = Die { faces: [0, 1, 2, 6, 6, 6] }
  Progress { ..saved, dealt_ruby: first_rivals[0], dealt_sky: first_rivals[1] }
}

test "a circle with another Ruby and Sky is saved as the game that was dealt, and no other" {
  circle = with_poured_rivals().circle() else panic("it's sound")
  expect circle.pieces.size == 12 and strength(circle.pieces) == 38

  var saved = progress_of(whole_game[..each(0, 2, 7, 12)])
  saved.keep(circle)
  saved.keep(finished_circle())
  expect json.decode<Progress>(json.encode(saved)).circle() == circle

  // This game was dealt the very dice that the other one poured.
  rivals = with_poured_rivals().history[..2]
  expect saved.begin_game(rivals, circle) and saved.standing() == first_standing(rivals)
  saved.keep(circle)
  expect saved.standing() == first_standing(rivals)
}

test "a damaged save with another Ruby and Sky is still of the game that was dealt" {
  var saved = with_poured_rivals()
  saved.history[each(0..12)] = hopeless
  expect 2 <= saved.pieces().size < 12 and is_same_game(finished_circle().pieces, saved.pieces())
}
