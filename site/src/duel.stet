// One link of the circle from close up: its grid, and real rolls to test it by.
import icons { Icon }
import ./die { tally }
import ./faces { FaceTile, Name }
import ./grid { Grid }
import ./piece { Piece }
import ./roll_off { RollOff, roll_count, rolls_per_sample }

const chart_width = roll_count / rolls_per_sample
const chart_height = 90

pub data Link { winner: Piece, loser: Piece }

pub view Duel(link: Link) {
  <div class="duel">
    <h3>
      "Take "
      <Name color={link.loser.color}/>
      ", and "
      <Name color={link.winner.color}/>
      " beats it"
    </h3>
    <Grid faces={link.winner.die.sorted().faces} color={link.winner.color} rival={link.loser}/>
    <Rolls winner={link.winner} loser={link.loser} key={link}/>
  </div>
}

view Rolls(winner: Piece, loser: Piece) {
  var roll_off = RollOff(winner.die, loser.die, 0)
  live odds = tally(winner.die.faces, loser.die)

  // The first rolls are slow enough to follow, and then they blur.
  action roll_all() {
    restart if running

    @roll_off = RollOff(winner.die, loser.die, Random.below(1_000_000))
    while @roll_off.rolls() < roll_count {
      @roll_off.roll((@roll_off.rolls() / 12).clamp(1, 30))
      await sleep(max(25ms, 600ms / @roll_off.rolls()))
    }
  }

  <div class="rolls">
    <div class="roller color-{winner.color.name}">
      <FaceTile pips={@roll_off.latest.0}/><b>{@roll_off.score.wins.with_commas()}</b>
    </div>
    <button class="primary" on.click={roll_all()}>
      <Icon name={icons.dices}/>"Roll {roll_count.with_commas()} times"
    </button>
    <div class="roller color-{loser.color.name}">
      <FaceTile pips={@roll_off.latest.1}/><b>{@roll_off.score.losses.with_commas()}</b>
    </div>
  </div>
  <figure class="color-{winner.color.name}">
    <LeadChart leads={@roll_off.leads} expected={(@odds.wins - @odds.losses) * roll_count / 36}/>
    <figcaption>
      "{winner.name()}’s lead after {@roll_off.rolls().with_noun("roll", "rolls")}, {@roll_off.score.ties.with_commas()} tied."
      <br/>"The dashes are what the grid predicts."
    </figcaption>
  </figure>
}

view LeadChart(leads: [Int], expected: Int) {
  live top = max(expected + 100, leads.max() else 0)
  live bottom = min(-60, leads.min() else 0)

  fn y(lead: Int) -> Text {
    (F64((@top - lead) * chart_height) / F64(@top - @bottom)).to_fixed(1)
  }

  <svg class="chart" viewBox="0 0 {chart_width + 40} {chart_height}" aria-hidden="true">
    <path class="level" d="M 0 {y(0)} H {chart_width}"/>
    <text x={chart_width + 4} y={y(0)}>"even"</text>
    <path class="expected" d="M 0 {y(0)} L {chart_width} {y(expected)}"/>
    <text x={chart_width + 4} y={y(expected)}>"+{expected.with_commas()}"</text>
    <polyline points={List.filled_by(leads.size, at => "{at},{y(leads[at])}").join(" ")}/>
  </svg>
}
