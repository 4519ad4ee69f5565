// Lands these pips, turning the die after each face.
fn pour_of(faces: [Int]) -> Pour {
  var pour = Pour()
  for pips in faces {
    for _ in 0..pips { pour.land_pip() }
    pour.turn()
  }

  pour
}

fn after_pouring(faces: [Int]) -> Tabletop {
  var tabletop = Tabletop.resume(Progress {})
  tabletop.judge(pour_of(faces))
  tabletop
}

test "a die joins with its last pip, and a later pour can't take its seat" {
  expect after_pouring([3, 3, 3, 4, 4, 3]).pieces().size == 2

  var tabletop = after_pouring([3, 3, 3, 4, 4, 4])
  tabletop.judge(pour_of(each([1, 4, 4, 4, 4, 4], [21, 0, 0, 0, 0, 0])))
  expect tabletop.pieces().last()?.die.faces == [3, 3, 3, 4, 4, 4]
}

test "if two tabs fill the same seat at once, both go on with the die that was saved first" {
  var first = after_pouring([3, 3, 3, 4, 4, 4]), second = after_pouring([1, 4, 4, 4, 4, 4])
  var saved = Progress {}
  for tabletop in [first, second] { saved.keep(tabletop.closed_circle else panic("it closed")) }

  first.move_on()
  expect not first.follow(saved)
  expect second.follow(saved)
  expect second.loss is some(:to_another_tab(taken))
    and taken.oldest.die.faces == [1, 4, 4, 4, 4, 4]
  second.dismiss_loss()
  expect second == first
}
