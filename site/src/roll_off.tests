// The grid is 15 wins, 15 ties and 6 losses. Chance moves a total by 30 or so, and all but never
// by 180.
test "the totals come out near the grid's" (seed: u16) {
  var roll_off = RollOff(Die { faces: [3, 3, 3, 4, 4, 4] }, Die { faces: [3, 3, 3, 3, 3, 6] }, seed)
  roll_off.roll(5000)
  score = roll_off.score
  expect roll_off.rolls() == 3600
  expect 1320 < score.wins < 1680 and 1320 < score.ties < 1680 and 420 < score.losses < 780
  expect roll_off.leads.size == 301 and roll_off.leads.last() == score.wins - score.losses
}
