// The dice that the player has, and every way in which they can change.
import ./circle { Challenge, Circle, full_circle }
import ./die { Die }
import ./ladder {
  Standing, first_rivals, first_standing, is_ahead_of, is_same_game, standing_after,
}
import ./loss { Loss, is_gone, loss_between }
import ./piece { Color, Piece }
import ./pour { Pour }
import ./progress { Progress }
import ./repour { Repour, would_work }
import ./strength { strength }

// A circle that has just closed stays on show, with its challenge, until the player moves on.
pub type Tabletop {
  pub readonly standing: Standing,
  pub readonly closed_circle: Circle? = none,
  // The latest loss, for as long as the player is being told of it.
  pub readonly loss: Loss? = none,
}
  claim @closed_circle is none or @standing is :playing(_)
  // Any other method, even one that's added later, leaves the same dice in the same order.
  claim every method except [judge, reopen, follow, begin_anew] {
    is_same_circle(@pieces(), old @pieces())
  }
  // Nor does any other method report a loss, or drop the report of one.
  claim every method except [follow, begin_anew, report_unreadable_save, dismiss_loss] {
    @loss == old @loss
  }
  // No pour makes it another game, even one that replaces Ruby or Sky.
  claim every method except [reopen, follow, begin_anew] { is_same_game(old @pieces(), @pieces()) }
  // Within a game, a finished circle keeps its twelve dice, and never gets weaker.
  claim every method except [reopen, begin_anew] {
    if old @pieces().size == 12 and is_same_game(old @pieces(), @pieces()) {
      @pieces().size == 12 and strength(@pieces()) >= strength(old @pieces())
    }
  }

spec fn is_same_circle(now: [Piece], before: [Piece]) -> Bool {
  now == before or any seat in 0..before.size { now == before[seat..] + before[..seat] }
}

pub fn Tabletop.resume(saved: Progress) -> Tabletop {
  claim if saved.circle() is some(circle) { is_same_circle(result.pieces(), circle.pieces) }
  claim if saved.standing() is some(standing) { result.standing == standing }
  claim result.loss is none

  Tabletop { standing: saved.standing() else first_standing(first_rivals) }
}

// The page may have opened on a save that a crash had set back, even to a circle that was given up.
// So this takes up the save whatever it holds, and reports no loss. Returns whether it did.
pub fn Tabletop.reopen(edit self, saved: Progress) -> Bool {
  claim if saved.circle() is some(circle) { is_same_circle(@pieces(), circle.pieces) }
  claim if saved.standing() is some(standing) { @pieces() == standing.pieces() }
  claim if result {
    saved.standing() == @standing and @closed_circle is none
  } else {
    identical(self, old self)
  }

  standing = saved.standing() else return false
  if standing.pieces() == @pieces() { return false }
  self = Tabletop { standing, loss: @loss }
  true
}

pub fn Tabletop.pieces(self) -> [Piece] {
  if @closed_circle is some(circle) { circle.pieces } else { @standing.pieces() }
}

pub fn Tabletop.has_poured_die(self) -> Bool {
  claim result == any piece in @pieces() { piece.color is not :ruby | :sky }

  @pieces().size > 2
}

// The die that the player has chosen to pour again, until it's been replaced.
pub fn Tabletop.repour(self) -> Repour? {
  if @closed_circle is none { @standing.repour() } else { none }
}

pub fn Tabletop.pour_again(edit self, color: Color) {
  claim if old @standing is :finished(circle)
      and Challenge.again(circle, color) is some(challenge) {
    @standing == :playing(challenge) and @closed_circle is none
  } else {
    identical(self, old self)
  }

  :finished(circle) = @standing else return
  @standing = :playing(Challenge.again(circle, color) else return)
}

pub fn Tabletop.keep_old_die(edit self) {
  claim if old @repour() is some(repour) {
    @standing == :finished(repour.circle)
  } else {
    identical(self, old self)
  }

  if @repour() is some(repour) { @standing = :finished(repour.circle) }
}

pub fn Tabletop.judge(edit self, pour: Pour) {
  spec before = old @pieces()

  // No die is lost, and the only one that can join is the pour's, once its last pip has landed.
  claim old @repour() is not none
    or @pieces() == before
    or (pour.pips_left == 0
      and @pieces().size == before.size + 1
      and before.is_prefix_of(@pieces())
      and @pieces()[before.size].die.faces == pour.faces)

  // Pouring again changes only the die that was chosen, and only by a pour that works.
  claim if old @repour() is some(repour) {
    if pour.finished_die() is some(die) and would_work(before, repour.seat, die) {
      @pieces() == before.with_item_at(repour.seat, before[repour.seat].poured_again(die))
    } else {
      @pieces() == before
    }
  }

  // It does join if it meets the challenge.
  claim if old @closed_circle is none
      and old @standing is :playing(challenge)
      and pour.finished_die() is some(die) {
    @closed_circle == challenge.close_with(die)
  }

  :playing(challenge) = @standing else return
  die = pour.finished_die() else return
  if @closed_circle is none { @closed_circle = challenge.close_with(die) }
}

pub fn Tabletop.move_on(edit self) {
  claim if old @closed_circle is some(circle) { @standing == standing_after(circle) }
  claim @closed_circle is none

  circle = @closed_circle.take() else return
  @standing = standing_after(circle)
}

// Takes up what another tab has saved, unless that's behind this one. Returns whether it did.
pub fn Tabletop.follow(edit self, saved: Progress) -> Bool {
  claim if result {
    saved.standing() == @standing and @closed_circle is none and @repour() is none
  } else {
    identical(self, old self)
  }

  // The player is only left with fewer dice if a new game was saved.
  claim @pieces().size >= old @pieces().size or not is_same_game(old @pieces(), @pieces())

  // A longer circle, a stronger finished one, or another game, is always taken up.
  claim if saved.standing() is some(theirs)
      and (is_ahead_of(theirs.pieces(), old @pieces())
        or not is_same_game(old @pieces(), theirs.pieces())) {
    @standing == theirs
  }

  // Between two finished circles that are as strong, the saved one wins.
  claim if saved.circle() is some(theirs)
      and theirs.pieces.size == 12
      and strength(theirs.pieces) >= strength(old @pieces()) {
    @pieces() == theirs.pieces
  }

  // No poured die goes without a word, and there's no new word unless one went.
  claim if any piece in old @pieces() { is_gone(piece, old @pieces(), @pieces()) } {
    @loss is some(:to_another_tab(taken)) and loss_between(old @pieces(), @pieces()) == taken
  } else {
    @loss == old @loss
  }

  standing = saved.standing() else return false
  is_behind =
    is_same_game(@pieces(), standing.pieces()) and is_ahead_of(@pieces(), standing.pieces())

  // Another tab's pour or hint saves the same twelve dice, and is no reason to clear this bench.
  has_same_twelve = @pieces().size == full_circle and standing.pieces() == @pieces()
  if is_behind or has_same_twelve or standing == @standing { return false }
  loss = loss_between(@pieces(), standing.pieces()).map(taken => Loss.to_another_tab(taken))
  self = Tabletop { standing, loss: loss else @loss }
  true
}

pub fn Tabletop.report_unreadable_save(edit self) {
  claim @loss is some(:unreadable_save)

  @loss = :unreadable_save
}

pub fn Tabletop.dismiss_loss(edit self) {
  claim @loss is none

  @loss = none
}

pub fn Tabletop.begin_anew(edit self, rivals: [Die]) {
  claim @loss is none

  self = Tabletop { standing: first_standing(rivals) }
}
