part of plan

// These faces, with the two at `low` and `high` put in order.
spec fn ordered(faces: [Pips], low: Int, high: Int) -> [Pips] {
  opaque

  require 0 <= low < high < faces.size
  claim result.size == faces.size and is_permutation(result, faces)

  if faces[low] <= faces[high] {
    faces
  } else {
    faces.with_item_at(low, faces[high]).with_item_at(high, faces[low])
  }
}

proof fn ordering_helps(first: [Pips], second: [Pips], low: Int, high: Int) {
  require first.size == 6 and second.size == 6 and 0 <= low < high < 6
  claim pips_to_move(ordered(first, low, high), ordered(second, low, high))
    <= pips_to_move(first, second)
}

// This falls whenever two faces are put in order.
spec fn disorder(faces: [Pips]) -> Int {
  require faces.size == 6

  5 * faces[0] + 4 * faces[1] + 3 * faces[2] + 2 * faces[3] + faces[4]
}

// Matching faces by rank is never worse than any other way, since both dice can be sorted by
// putting neighbors in order, and no such step adds to the pips to move.
proof fn sorting_helps(first: [Pips], second: [Pips], first_sorted: [Pips], second_sorted: [Pips]) {
  require first.size == 6
    and second.size == 6
    and first_sorted.size == 6
    and second_sorted.size == 6
  require is_rising(first_sorted)
    and is_rising(second_sorted)
    and is_permutation(first_sorted, first)
    and is_permutation(second_sorted, second)
  decreases disorder(first) + disorder(second)
  claim pips_to_move(first_sorted, second_sorted) <= pips_to_move(first, second)

  if range_list(1, 6).first_where(at => first[at - 1] > first[at] or second[at - 1] > second[at])
      is some(at) {
    ordering_helps(first, second, at - 1, at)
    sorting_helps(
      ordered(first, at - 1, at),
      ordered(second, at - 1, at),
      first_sorted,
      second_sorted,
    )
  } else {
    prove is_rising(first) and is_rising(second)
    permutation_sorted(first_sorted, first, (x, y) => x < y)
    permutation_sorted(second_sorted, second, (x, y) => x < y)
  }
}

proof fn reorders(die: Die, order: [Face]) {
  require is_permutation(order, [0, 1, 2, 3, 4, 5])
  claim is_permutation(in_order(die, order), die.faces)
}

spec fn in_order(die: Die, order: [Face]) -> [Pips] { order.map(face => die.faces[face]) }

proof fn ranks_sort(die: Die, by_rank: [Face]) {
  require is_permutation(by_rank, [0, 1, 2, 3, 4, 5]) and is_rising(in_order(die, by_rank))
  claim in_order(die, by_rank) == die.sorted().faces

  permutation_sorted(in_order(die, by_rank), die.sorted().faces, (x, y) => x < y)
}

// Moving a pip from a face that has too many for its rank to one that has too few gets nearer.
proof fn move_helps(plan: Die, goal: Die, by_rank: [Face], from: Int, to: Int) {
  require by_rank.size == 6 and is_permutation(by_rank, [0, 1, 2, 3, 4, 5])
  require in_order(plan, by_rank) == plan.sorted().faces
  require 0 <= from < 6 and plan.faces[by_rank[from]] > goal.sorted().faces[from]
  require 0 <= to < 6 and plan.faces[by_rank[to]] < goal.sorted().faces[to]

  spec moved = after_move(plan, Move { from: by_rank[from], to: by_rank[to] })
  claim pips_between(moved, goal) < pips_between(plan, goal)

  reorders(moved, by_rank)
  permutation_distinct(by_rank, [0, 1, 2, 3, 4, 5], face => face)
  prove every rank in 0..6 {
    in_order(moved, by_rank)[rank]
      == plan.sorted().faces[rank]
        - (if rank == from { 1 } else { 0 })
        + (if rank == to { 1 } else { 0 })
  }

  prove pips_to_move(in_order(moved, by_rank), goal.sorted().faces) < pips_between(plan, goal)
  sorting_helps(
    in_order(moved, by_rank),
    goal.sorted().faces,
    moved.sorted().faces,
    goal.sorted().faces,
  )
}

proof fn twins_close_alike(challenge: Challenge, answer: Die, twin: Die) {
  require challenge.answers.has(answer) and is_permutation(answer.faces, twin.faces)
  claim challenge.close_with(twin) is not none

  match challenge.aim {
    :strengthen(repour) => twins_work_alike(repour, answer, twin)
    :widen(gap) => {
      prove closes(gap.chain, answer)
      twins_fare_alike(answer, twin, gap.to_beat().die)
      twins_fare_alike(answer, twin, gap.to_lose_to().die)
      prove twin.beats(challenge.to_beat().die) and challenge.to_lose_to().die.beats(twin)
      prove every piece in gap.chain { not is_permutation(piece.die.faces, answer.faces) }
      prove every piece in gap.chain { not is_permutation(piece.die.faces, twin.faces) }
    }
  }
}
