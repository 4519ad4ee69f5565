// Planning a die before pouring it: moving pips, hints, and the cues to press on.
import ./circle { Challenge }
import ./die { Die, Face, Pips, face_count, is_rising, pip_total, twins_fare_alike }
import ./gap { closes }
import ./pour { Pour }
import ./repour { twins_work_alike }

part plan_lemmas

pub data Move { from: Face, to: Face }

pub fn after_move(plan: Die, move: Move) -> Die {
  require plan.faces[move.from] > 0
  claim every face in 0..face_count {
    result.faces[face]
      == plan.faces[face]
        - (if face == move.from { 1 } else { 0 })
        + (if face == move.to { 1 } else { 0 })
  }

  var faces = plan.faces
  faces[move.from] -= 1
  faces[move.to] += 1
  Die { faces }
}

// How many pips have to leave their faces to turn the first faces into the second.
spec fn pips_to_move(first: [Pips], second: [Pips]) -> Int {
  require first.size == 6 and second.size == 6

  max(0, first[0] - second[0])
    + max(0, first[1] - second[1])
    + max(0, first[2] - second[2])
    + max(0, first[3] - second[3])
    + max(0, first[4] - second[4])
    + max(0, first[5] - second[5])
}

// The fewest pips that have to move to make one die the twin of the other.
fn pips_between(first: Die, second: Die) -> Int {
  claim result == pips_to_move(first.sorted().faces, second.sorted().faces)
  claim (result == 0) == first.is_twin_of(second)

  surplus_over(first.sorted(), second.sorted())
}

fn surplus_over(die: Die, goal: Die) -> Int {
  claim result == pips_to_move(die.faces, goal.faces)

  var surplus = 0
  for face in 0..face_count { surplus += max(0, die.faces[face] - goal.faces[face]) }
  surplus
}

fn nearest_answer(challenge: Challenge, plan: Die) -> Die {
  claim challenge.answers.has(result)
  claim every answer in challenge.answers {
    pips_between(plan, result) <= pips_between(plan, answer)
  }

  challenge.answers.min_by(answer => pips_between(plan, answer))
    else panic("a challenge has answers")
}

pub fn pips_from_answer(challenge: Challenge, plan: Die) -> Int {
  claim result >= 0 and (result == 0) == (challenge.close_with(plan) is not none)

  answer = nearest_answer(challenge, plan)
  prove pips_between(plan, plan.sorted()) == 0
  prove if challenge.close_with(plan) is not none { challenge.answers.has(plan.sorted()) }
  proof if plan.is_twin_of(answer) { twins_close_alike(challenge, answer, plan) }
  pips_between(plan, answer)
}

// No die that works is fewer pips away than the player is told.
pub proof fn no_answer_is_nearer(challenge: Challenge, plan: Die, die: Die) {
  require challenge.close_with(die) is not none
  claim pips_from_answer(challenge, plan) <= pips_to_move(plan.faces, die.faces)

  prove challenge.answers.has(die.sorted())
  prove die.sorted().sorted() == die.sorted()

  sorting_helps(plan.faces, die.faces, plan.sorted().faces, die.sorted().faces)
}

// A move toward the nearest die that works, or none if this one does.
pub fn hint(challenge: Challenge, plan: Die) -> Move? {
  claim (result is none) == (challenge.close_with(plan) is not none)
  claim if result is some(move) {
    plan.faces[move.from] > 0
      and pips_from_answer(challenge, after_move(plan, move)) < pips_from_answer(challenge, plan)
  }

  prove pips_from_answer(challenge, plan) == pips_between(plan, nearest_answer(challenge, plan))
  move_toward(plan, nearest_answer(challenge, plan))
}

fn move_toward(plan: Die, answer: Die) -> Move? {
  claim (result is none) == (pips_between(plan, answer) == 0)
  claim if result is some(move) {
    plan.faces[move.from] > 0
      and pips_between(after_move(plan, move), answer) < pips_between(plan, answer)
  }

  (start, goal) = (plan.sorted(), answer.sorted())
  surplus = List.filled_by(face_count, rank => Int(start.faces[rank]) - goal.faces[rank])
  from = try surplus.find_last_where(pips => pips > 0)
  to = try surplus.find_last_where(pips => pips < 0)
  by_rank = faces_by_rank(plan)
  proof move_helps(plan, answer, by_rank, from, to)
  Move { from: by_rank[from], to: by_rank[to] }
}

fn faces_by_rank(die: Die) -> List<Face> {
  claim result.size == 6 and is_permutation(result, [0, 1, 2, 3, 4, 5])
  claim in_order(die, result) == die.sorted().faces

  var by_rank: List<Face> = [0, 1, 2, 3, 4, 5]
  by_rank.sort_by(face => die.faces[face])
  proof ranks_sort(die, by_rank)
  by_rank
}

// The pips, counted from 0, after which to press in order to follow the plan. They're counted on
// from the start of the face that's up, so that one slip doesn't spoil the faces after it. A blank
// face repeats the cue before it, or has the cue -1 if no pip comes before it.
pub fn cues(plan: Die, pour: Pour) -> List<Int> {
  var found = List<Int>()
  var landed = pour.pips_landed() - pour.faces[pour.face_up]
  for pips in plan.faces[pour.face_up..face_count - 1] {
    landed += pips
    if landed < pip_total { found.push(landed - 1) }
  }

  found
}
