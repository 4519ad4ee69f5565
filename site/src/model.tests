// The rules as README.md gives them, worked out slowly and plainly. This shares no code with the
// game, so that one slip can't be in both.
import ./die { Die }

pub fn lead(first: Die, second: Die) -> Int {
  var total = 0
  for a in first.faces {
    for b in second.faces { total += (Int(a) - b).clamp(-1, 1) }
  }

  total
}

pub fn strength(circle: [Die]) -> Int {
  var total = 0
  for at, die in circle { total += lead(die, circle[(at + 1) % circle.size]) }
  total
}

pub const dice: List<Die> = rising_dice()

fn rising_dice() -> List<Die> {
  var found = List<Die>()
  for a in 0..=21 {
    for b in a..=21 {
      for c in b..=21 {
        for d in c..=21 {
          for e in d..=21 {
            f = 21 - a - b - c - d - e
            if f >= e { found.push(Die { faces: [a, b, c, d, e, f] }) }
          }
        }
      }
    }
  }

  found
}

pub fn answers(chain: [Die]) -> List<Die> {
  dice.filter(
    die => lead(die, chain[0]) > 0
      and lead(chain[chain.size - 1], die) > 0
      and chain.all(other => other.faces.sorted() != die.faces)
  )
}

// The dice that could take this seat in a finished circle.
pub fn stronger_dice(circle: [Die], seat: Int) -> List<Die> {
  dice.filter(die => {
    changed = circle[..seat] + [die] + circle[seat + 1..]
    lead(die, circle[(seat + 1) % 12]) > 0
      and lead(circle[(seat + 11) % 12], die) > 0
      and circle.all(other => other.faces.sorted() != die.faces)
      and strength(changed) > strength(circle)
  })
}

const targets = [36, 30, 24, 18, 13, 9, 6, 4, 1]

// The next challenge's dice, for a circle of 3 to 11 whose newest die is last.
pub fn opened(circle: [Die]) -> List<Die> {
  var best = List<Die>(), best_miss = Int.max_value()
  for seat in 0..circle.size {
    chain = circle[seat..] + circle[..seat]
    count = answers(chain).size
    miss = (count - targets[circle.size - 3]).abs()
    if count > 0 and miss < best_miss { (best, best_miss) = (chain, miss) }
  }

  best
}

// For each die, the fewest single pips to move to reach one of these. It spreads out from them a
// move at a time.
pub fn moves_to(goals: [Die]) -> Map<Die, Int> {
  var moves = Map.of(goals, die => (die, 0)), found: List<Die> = goals, done = 0
  while done < found.size {
    die = found[done]
    for from in 0..6 {
      if die.faces[from] == 0 { continue }
      for to in 0..6 {
        var faces = die.faces
        faces[from] -= 1
        faces[to] += 1
        faces.sort()
        next = Die { faces }
        if moves.has(next) { continue }
        moves[next] = moves[die] + 1
        found.push(next)
      }
    }

    done += 1
  }

  moves
}
