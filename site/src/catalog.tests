// 21 can be written as a sum of at most six whole numbers in 331 ways.
test "the catalog has every die once" {
  expect catalog.dice.size == 331
  expect Set.of(catalog.dice.map(die => die.sorted())).size == 331
}
