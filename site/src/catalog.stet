// Every die that can be poured, leaving out twins. There are few enough to try them all.
import ./die { Die, Pips, face_count, is_rising, pip_total }

pub type Catalog { pub readonly dice: List<Die> }
  // No die is left out.
  claim every die: Die {
    if is_rising(die.faces) { @dice.has(die) }
  }

fn Catalog.new() -> Catalog { Catalog { dice: dice_starting_with([], pip_total) } }

pub const catalog = Catalog()

// The dice whose faces rise, and begin with these.
fn dice_starting_with(faces: [Pips], pips_left: Pips) -> List<Die> {
  require faces.size < face_count and faces.sum() + pips_left == pip_total
  claim every die: Die {
    if is_rising(die.faces) and faces.is_prefix_of(die.faces) { result.has(die) }
  }

  if faces is [a, b, c, d, e] { return [Die { faces: [a, b, c, d, e, pips_left] }] }

  var dice = List<Die>()
  for pips in (faces.last() else 0)..=pips_left / (face_count - faces.size) {
    invariant every die: Die {
      if is_rising(die.faces) and faces.is_prefix_of(die.faces) and die.faces[faces.size] < pips {
        dice.has(die)
      }
    }

    dice.append(dice_starting_with(faces + [pips], pips_left - pips))
  }

  dice
}
