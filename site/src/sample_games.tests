// The games that the tests share, and their saves.
import json
import ./circle { Challenge, Circle }
import ./die { Die, Pips }
import ./piece { Color }
import ./progress { Progress }

// The dice of one whole game, in the order that they're made.
pub const whole_game: [[Pips; 6]; 12] = [
  [2, 2, 2, 3, 6, 6], [1, 1, 4, 5, 5, 5], [3, 3, 3, 4, 4, 4], [2, 2, 2, 5, 5, 5],
  [3, 3, 3, 3, 4, 5], [2, 3, 4, 4, 4, 4], [2, 2, 4, 4, 4, 5], [2, 2, 3, 4, 5, 5],
  [2, 2, 2, 2, 5, 8], [0, 2, 2, 5, 6, 6], [0, 3, 3, 5, 5, 5], [1, 4, 4, 4, 4, 4],
]

pub const finished_order = "ember honey lilac ruby toffee jade mint cobalt sky rose lime pearl"

// That game with another Mint, and a game with another Ruby.
pub const other_mint: List<[Pips; 6]> = whole_game[..3] + [[1, 2, 2, 5, 5, 6]]
pub const other_game: List<[Pips; 6]> = [[2, 2, 2, 2, 6, 7], [1, 1, 4, 5, 5, 5], [3, 3, 3, 4, 4, 4]]

pub fn progress_of(dice: [[Pips; 6]]) -> Progress {
  Progress { history: dice.map(faces => Die { faces }) }
}

pub fn circle_of(dice: [[Pips; 6]]) -> Circle {
  progress_of(dice).circle() else panic("it's sound")
}

pub fn finished_circle() -> Circle { circle_of(whole_game) }

pub fn poured_again(circle: Circle, color: Color, faces: [Pips; 6]) -> Circle? {
  challenge = try Challenge.again(circle, color)
  challenge.close_with(Die { faces })
}

// A save that's written by hand, with only the fields that are given. It stands for an older
// build's, or one that's been edited, so it must never go through the game's own encoder.
pub fn save_of(
  dice: [[Pips; 6]],
  order: Str = "",
  pours: Int = 0,
  hints: Int = 0,
  longest_circle: Int = 0,
  strongest_circle: Int = 0,
) -> Text {
  history = dice.map(faces => "\{\"faces\": [{faces.map(pips => "{pips}").join(",")}]}")
  colors = order.words().list().map(color => "\"{color}\"")
  var fields = List<Text>()
  for (name, items) in [("history", history), ("order", colors)] {
    if not items.is_empty() { fields.push("\"{name}\": [{items.join(",")}]") }
  }

  for (name, number) in [
    ("pours", pours),
    ("hints", hints),
    ("longest_circle", longest_circle),
    ("strongest_circle", strongest_circle),
  ] {
    if number > 0 { fields.push("\"{name}\": {number}") }
  }

  "\{{fields.join(", ")}}"
}

// The start of the whole game, as it was saved before places were kept.
pub fn saved_game(dice: Int) -> Text { save_of(whole_game[..dice]) }

// All of it, as it was saved before there was a record for strength.
pub fn finished_save(has_places: Bool = true) -> Text {
  if not has_places { return saved_game(12) }
  save_of(whole_game, order: finished_order, longest_circle: 12)
}

// A circle as today's build saves it.
pub fn todays_save(circle: Circle, pours: Size = 0) -> Text {
  var saved = Progress { pours }
  saved.keep(circle)
  json.encode(saved)
}

// The finished circle, as today's build saves it after pouring one die again.
pub fn stronger_save(color: Color, faces: [Pips; 6]) -> Text {
  todays_save(poured_again(finished_circle(), color, faces) else panic("that die doesn't work"))
}
