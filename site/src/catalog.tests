// 21 can be written as a sum of at most six whole numbers in 331 ways.
test "the catalog has every die once" {
  expect all_dice.size == 331
  expect Set.of(all_dice.map(die => die.sorted())).size == 331
}
