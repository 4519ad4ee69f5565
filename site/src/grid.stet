// The grid of all 36 pairs of rolls, and its totals.
import ./die { Pips, face_count, outcome, tally }
import ./piece { Color, Piece }

// Each of `faces` is a row, and each of the rival's is a column. Rows stay empty until they're
// poured.
pub view Grid(faces: [Pips], color: Color, rival: Piece) {
  live columns = rival.die.sorted().faces

  <div class="matchup">
    <table class="grid" aria-label="{color.title} against {rival.name()}">
      <thead>
        <tr class="color-{rival.color.name}">
          <td></td>
          for at, against in @columns key at { <th scope="col"><span>{against}</span></th> }
        </tr>
      </thead>
      <tbody class="color-{color.name}">
        for face in 0..face_count {
          <tr class.waiting={face >= faces.size}>
            <th scope="row">
              <span>
                if faces.get(face) is some(roll) { {roll} } else { "?" }
              </span>
            </th>
            for at, against in @columns key at {
              <td>
                if faces.get(face) is some(roll) {
                  <Pairing roll={roll} against={against} color={color} rival={rival.color}/>
                }
              </td>
            }
          </tr>
        }
      </tbody>
    </table>
    <Totals faces={faces} color={color} rival={rival}/>
  </div>
}

// The winner is told by shape as well as color: a square for the row and a disc for the column.
view Pairing(roll: Pips, against: Pips, color: Color, rival: Color) {
  match outcome(roll, against) {
    :win => <i class="mark win"><span class="sr-only">{color.title}</span></i>
    :tie => <i class="mark tie"><span class="sr-only">"Tie"</span></i>
    :loss => <i class="mark loss color-{rival.name}"><span class="sr-only">{rival.title}</span></i>
  }
}

view Totals(faces: [Pips], color: Color, rival: Piece) {
  live score = tally(faces, rival.die)

  <dl class="totals">
    <div class="color-{color.name}" class.ahead={@score.wins > @score.losses}>
      <dt><i class="mark win"></i>{color.title}</dt>
      <dd>{@score.wins}</dd>
    </div>
    <div class="color-{rival.color.name}" class.ahead={@score.losses > @score.wins}>
      <dt><i class="mark loss"></i>{rival.name()}</dt>
      <dd>{@score.losses}</dd>
    </div>
    <div>
      <dt><i class="mark tie"></i>"Ties"</dt>
      <dd>{@score.ties}</dd>
    </div>
  </dl>
}
