// The line under the button, which says what to do next.
import ./circle { Challenge }
import ./die { Die }
import ./game
import ./plan { pips_from_answer }
import ./sketch
import ./strength { strength }
import ./verdict { verdict_on }

const how_to_move = "To move a pip, choose its face and then another."

pub fn advice(challenge: Challenge) -> Text {
  if game.poured is some(die) { return after_pour(challenge, die) }
  match (game.phase, sketch.planned) {
    (:ready, none) =>
      "Tap or press Space to pour, then again for each new face. The sixth gets the rest."
    (:ready, some(plan)) => about_plan(challenge, plan)
    (_, none) => "Each press turns up a new face. A pip counts when it lands."
    (_, some(_)) =>
      "Press as each red line reaches the pointers. At ×2, press twice to leave a blank."
  }
}

fn after_pour(challenge: Challenge, die: Die) -> Text {
  if game.closed_circle is some(circle) {
    return "Each die beats the next, and the last beats the first. The circle’s strength is {strength(circle.pieces)}."
  }

  "That was {distance(challenge, die)} away from a die that works."
}

fn about_plan(challenge: Challenge, plan: Die) -> Text {
  if sketch.lifted is not none { return "Now choose the face to put that pip on." }
  match (verdict_on(challenge, plan), sketch.hinted) {
    (:works(_), _) => "This plan works. Now pour it!"
    // A plan begins as the old die, so that's no mistake.
    (:old_die(piece), _) => "That’s the old {piece.name()}. {how_to_move}"
    (:twin(twin), _) => "That’s {twin.name()} again, and the circle needs a new die."
    // Hints pass through plans that don't work yet, so the move is told and the fault isn't.
    (_, some(move)) => "A pip moved from face {move.from + 1} to face {move.to + 1}. That leaves {distance(challenge, plan)} to move."
    (:no_stronger(_), none) => "This plan keeps the circle, but makes it no stronger."
    (:breaks_link, none) => how_to_move
  }
}

fn distance(challenge: Challenge, die: Die) -> Text {
  pips_from_answer(challenge, die).with_noun("pip", "pips")
}
