test "a pip belongs to the face that's up when it lands" {
  var stream = Stream(2.0)
  stream.advance(1.49)
  expect stream.pour.faces_so_far() == [0]
  stream.advance(1.0)
  expect stream.pour.faces_so_far() == [2]
  stream.turn()
  stream.advance(0.02)
  expect stream.pour.faces_so_far() == [2, 1]
}

test "the pips rush onto the sixth face, and then stop" {
  var stream = Stream(2.0)
  for _ in 0..5 { stream.turn() }
  stream.advance(1.0)
  expect stream.pour.pips_left == 11
  stream.advance(60.0)
  expect stream.pour.faces == [0, 0, 0, 0, 0, 21]
}

expect Pace.steady.pips_per_second(3) == 2.0 and Pace.steady.pips_per_second(8) == 3.0
expect Pace.gentle.pips_per_second(12) == 1.25
