test "each turn brings the next face to the top, and the last one stays in sight" {
  for turns in 0..6 {
    sides = visible_sides(F64(turns))
    expect sides.size == 3
    expect sides.max_by(side => (side.outward.y * 100.0).to_int() else 0)?.face == turns
    expect turns == 0 or sides.any(side => side.face == turns - 1)
  }
}

test "the six faces are on six different sides" {
  outward = List.filled_by(6, face => Vector { y: 1.0 }.seen(face, 2.4))
  for at, a in outward {
    for b in outward[..at] { expect a.x * b.x + a.y * b.y + a.z * b.z < 0.001 }
  }
}
