// Planning a die before pouring it: moving pips, hints, and the cues to press on.
import ./circle { Challenge }
import ./die { Die, Face, face_count, pip_total }
import ./pour { Pour }

pub data Move { from: Face, to: Face }

pub fn after_move(plan: Die, move: Move) -> Die {
  require plan.faces[move.from] > 0

  var faces = plan.faces
  faces[move.from] -= 1
  faces[move.to] += 1
  Die { faces }
}

// The fewest pips that have to move to make one die the twin of the other.
fn pips_between(first: Die, second: Die) -> Int {
  goal = second.sorted()
  var surplus = 0
  for rank, pips in first.sorted().faces { surplus += max(0, pips - goal.faces[rank]) }
  surplus
}

fn nearest_answer(challenge: Challenge, plan: Die) -> Die {
  challenge.answers.min_by(answer => pips_between(plan, answer))
    else panic("a challenge has answers")
}

pub fn pips_from_answer(challenge: Challenge, plan: Die) -> Int {
  pips_between(plan, nearest_answer(challenge, plan))
}

// A move toward the nearest die that works, or none if this one does.
pub fn hint(challenge: Challenge, plan: Die) -> Move? {
  goal = nearest_answer(challenge, plan).sorted()
  by_rank = List.filled_by(face_count, face => face).sorted_by(face => plan.faces[face])
  var from: Face? = none, to: Face? = none
  for rank, face in by_rank {
    if plan.faces[face] > goal.faces[rank] { from = face }
    if plan.faces[face] < goal.faces[rank] { to = face }
  }

  Move { from: try from, to: try to }
}

// The pips, counted from 0, after which to press in order to follow the plan. They're counted on
// from the start of the face that's up, so that one slip doesn't spoil the faces after it. A blank
// face repeats the cue before it, or has the cue -1 if no pip comes before it.
pub fn cues(plan: Die, pour: Pour) -> List<Int> {
  var found = List<Int>()
  var landed = pour.pips_landed() - pour.faces[pour.face_up]
  for pips in plan.faces[pour.face_up..face_count - 1] {
    landed += pips
    if landed < pip_total { found.push(landed - 1) }
  }

  found
}
