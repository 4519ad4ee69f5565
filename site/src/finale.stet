// The end of a game, with the whole circle laid out to try on a friend.
import ./circle { Challenge, Circle }
import ./duel { Duel, Link }
import ./game
import ./new_game
import ./piece { Color }
import ./ring { Ring }
import ./scorecard { Scorecard }

pub view Finale(circle: Circle) {
  var chosen = Link { winner: circle.pieces[circle.pieces.size - 1], loser: circle.pieces[0] }

  <main class="finale">
    <div class="brief" role="status">
      <h2>"{circle.pieces.size} dice, and none of them is the best"</h2>
      <p>"Let a friend choose any die. You have one that beats it."</p>
    </div>
    <Ring pieces={circle.pieces} on.choose={@chosen = value}/>
    <section class="panel">
      <Offer circle={circle} color={@chosen.loser.color}/>
      <Duel link={@chosen}/>
      <Scorecard/>
      <button on.click={new_game.ask()}>"Play again with new rivals"</button>
    </section>
  </main>
}

view Offer(circle: Circle, color: Color) {
  <div class="offer" role="status">
    if Challenge.again(circle, color) is not none {
      <button class="primary" on.click={game.pour_again(color)}>"Pour {color.title} again"</button>
    } else if color is :ruby | :sky {
      <p>"{color.title} stays as it was dealt."</p>
    } else {
      <p>"No die would be stronger here."</p>
    }
  </div>
}
