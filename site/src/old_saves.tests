// These are the circles that the old code made of these saves, so they must never be updated. The
// first two have a tie for the fifth die's place.
test "a game that was saved without its places comes back whole" {
  expect restored(
    "222366 114555 134445 223347 011667 223446 002667 033366 015555 033348 001578 333336"
  ) == "mint ruby lilac jade lime sky honey rose cobalt ember toffee pearl"
  expect restored(
    "222366 114555 134445 233445 223356 122277 004557 033348 044445 022377 233337 023367"
  ) == "lilac toffee ruby ember sky lime cobalt honey mint rose jade pearl"
  expect restored(
    "222366 114555 023358 222555 234444 002559 112467 222447 022377 022566 005556 022557"
  ) == "rose cobalt ruby toffee jade mint lime sky ember lilac honey pearl"
}

// A target that's off by one would spoil only a few saves, which those three could miss.
expect targets == [36, 30, 24, 18, 13, 9, 6, 4, 1]

fn restored(dice: Str) -> Text {
  order_of(dice.words().list().map(digits => die_of(digits))).map(color => color.name).join(" ")
}

fn die_of(digits: Str) -> Die {
  [a, b, c, d, e, f] = digits.bytes.map(digit => Int(digit - '0')) else panic("a die has six faces")
  Die { faces: [a, b, c, d, e, f] }
}
