test "each face shows its number of pips, inside its edges and apart from one another" {
  for pips in 0..=21 {
    found = spots(pips)
    expect found.size == pips
    for at, spot in found {
      expect max(spot.x.abs(), spot.y.abs()) + spot.radius < 0.8
      for other in found[..at] {
        expect (spot.x - other.x).hypot(spot.y - other.y) > spot.radius + other.radius
      }
    }
  }
}
