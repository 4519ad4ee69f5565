// Every game can reach twelve dice. This searches all circles for one that's stuck, which means
// that it already holds every die that would fit between any two of its neighbors.
import ./catalog { catalog }
import ./circle { full_circle }
import ./die { Die }
import ./sample_games { whole_game }

// Dice are known here by their positions in a list.
data Arrow { loser: Int, fit_between: List<Int> }

// The arrows from each die, leaving out those that too many dice fit for a stuck circle to hold.
fn arrows_among(dice: [Die], max_size: Int) -> List<List<Arrow>> {
  beats = dice.map(winner => dice.map(loser => winner.beats(loser)))
  positions = List.filled_by(dice.size, at => Int(at))
  positions.map(winner => {
    beaten = positions.filter(other => beats[winner][other])
    arrows =
      beaten.map(loser => Arrow { loser, fit_between: beaten.filter(other => beats[other][loser]) })
    arrows.filter(arrow => arrow.fit_between.size + 2 <= max_size)
  })
}

// The sizes of the stuck circles that begin with `path`. Each would have to hold all of `needed`,
// so a path is dropped once that's too many. A circle is only tried from its lowest position.
fn stuck_after(path: [Int], needed: Set<Int>, arrows: [List<Arrow>], max_size: Int) -> List<Int> {
  var sizes = List<Int>()
  for arrow in arrows[path[path.size - 1]] {
    var now_needed = copy needed
    for die in arrow.fit_between + [arrow.loser] { now_needed.add(die) }
    if now_needed.size > max_size { continue }

    if arrow.loser == path[0] and now_needed.size == path.size { sizes.push(path.size) }
    if arrow.loser > path[0] and not path.has(arrow.loser) {
      sizes.append(stuck_after(path + [arrow.loser], now_needed, arrows, max_size))
    }
  }

  sizes
}

fn stuck_sizes(dice: [Die], max_size: Int) -> List<Int> {
  arrows = arrows_among(dice, max_size)
  var sizes = List<Int>()
  for first in 0..dice.size {
    sizes.append(stuck_after([first], Set.of([Int(first)]), arrows, max_size))
  }

  sizes
}

test "every circle of 3 to 11 different dice has room for another" {
  set_time_limit(120s)
  expect stuck_sizes(catalog.dice, full_circle - 1).is_empty()
}

test "the search does find a stuck circle of each size, if there are no other dice" {
  size = each(3..full_circle)
  expect stuck_sizes(whole_game[..size].map(faces => Die { faces }), size).has(size)
}
