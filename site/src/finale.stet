// The end of a game, with the whole circle laid out to try on a friend, or to strengthen.
import icons { Icon }
import ./circle { Circle }
import ./duel { Duel, Link }
import ./game
import ./new_game
import ./piece { Color }
import ./ring { Ring }
import ./scorecard { Scorecard }

pub view Finale(circle: Circle) {
  var chosen: Color? = game.came_back_from
  live offers = circle.offers()
  live seat = circle.pieces.find_where(piece => piece.color == @chosen) else 0
  live link = Link {
    winner: circle.pieces[(@seat - 1).floor_mod(circle.pieces.size)],
    loser: circle.pieces[@seat],
  }

  // The keyboard goes on from the die that it left the circle by.
  task return_to_seat {
    if game.came_back_from is some(color) { Window.focus("seat-{color.name}") }
  }

  <main class="finale">
    <div class="brief" role="status">
      <h2>"{circle.pieces.size} dice, and none of them is the best"</h2>
      <p>
        <span>"Let a friend choose any die. You have one that beats it."</span>
        " "
        if @offers.is_empty() {
          <span>"No single pour can make this circle stronger."</span>
        } else {
          <span>"Dice marked " <Icon name={icons.circle_plus}/> " can be poured again."</span>
        }
      </p>
    </div>
    <Ring
      pieces={circle.pieces}
      marked={@offers}
      current={@chosen}
      on.choose={@chosen = value.loser.color}
    />
    <section class="panel">
      <Offer offers={@offers} chosen={@chosen}/>
      <Duel link={@link}/>
      <Scorecard/>
      <button on.click={new_game.ask()}>"Play again with new rivals"</button>
    </section>
  </main>
}

view Offer(offers: [Color], chosen: Color?) {
  <div class="offer" role="status">
    match chosen {
      none => <p>"Choose any die in the circle."</p>
      some(color) if offers.has(color) => <button class="primary" on.click={pour_again(color)}>
        "Pour {color.title} again"
      </button>
      some(_) => <p>"No die would be stronger here."</p>
    }
  </div>
}

// On a phone, the player may have scrolled down to the offer.
fn pour_again(color: Color) {
  game.pour_again(color)
  Window.scroll("html", 0, 0)
  Window.focus("pour")
}
