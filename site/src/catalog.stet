// Every die that can be poured, leaving out twins. There are few enough to try them all.
import ./die { Die, Pips, face_count, pip_total }

pub const all_dice: List<Die> = dice_starting_with([], pip_total)

// The dice whose faces rise, and begin with these.
fn dice_starting_with(faces: [Pips], pips_left: Pips) -> List<Die> {
  if faces is [a, b, c, d, e] { return [Die { faces: [a, b, c, d, e, pips_left] }] }

  var dice = List<Die>()
  for pips in (faces.last() else 0)..=pips_left / (face_count - faces.size) {
    dice.append(dice_starting_with(faces + [pips], pips_left - pips))
  }

  dice
}
