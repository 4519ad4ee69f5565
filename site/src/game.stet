// The state of the game, and what the player can do to it.
import ./circle { Challenge, Circle }
import ./die { Die, Pips, ordinary }
import ./in_play
import ./ladder
import ./piece { Color, Piece }
import ./saves
import ./sketch
import ./sound
import ./stream { Stream }

// A press that just misses the last pip mustn't sweep the result away, so a die first has to set.
const time_to_set = 700ms

pub type Phase = ready | pouring | setting | judged

pub var phase = Phase.ready
pub var stream = Stream(0.0)

// The die that was being poured again, if that's how the player came back to the whole circle.
pub var came_back_from: Color? = none

pub live standing = in_play.now.standing
pub live closed_circle = in_play.now.closed_circle
pub live pieces: List<Piece> = in_play.now.pieces()
pub live is_pouring = @phase == :pouring
pub live poured = @stream.pour.finished_die()

// The die that was chosen to be poured again, until the player goes back to the whole circle.
live old_piece = @standing.repour()?.old_piece()

// The verdict on show is always that of the die on the bench.
tested claim @closed_circle == circle_closed_by(@poured)

pub live faces_on_show: List<Pips> = match (@phase, sketch.planned) {
  (:ready, some(plan)) => plan.faces
  (:ready, none) => []
  else => @stream.pour.faces_so_far()
}

// The same faces, if they make a whole die.
pub live die_on_show = if @phase == :ready { sketch.planned } else { @poured }

pub live is_between_pours = not @is_pouring and @closed_circle is none
pub live has_working_plan = circle_closed_by(sketch.planned) is not none

pub live next_standing = @closed_circle.map(circle => ladder.standing_after(circle))

pub fn has_circle_to_lose(saved: Circle?) -> Bool {
  in_play.now.has_poured_die() or saved is not none
}

fn circle_closed_by(die: Die?) -> Circle? {
  :playing(challenge) = @standing else return none
  challenge.close_with(try die)
}

// The whole game can be played with this one button.
pub fn press() {
  :playing(challenge) = @standing else return
  match @phase {
    :ready => start_pour(challenge)
    :pouring => turn_die()
    :setting => return
    :judged => move_on()
  }
}

fn start_pour(challenge: Challenge) {
  @stream = Stream(saves.settings.pace.pips_per_second(challenge.circle_size()))
  @phase = :pouring
  sketch.let_go()
  in_play.dismiss_loss()
  saves.count(pours: 1)
  sound.knock()
  run_stream()
}

fn turn_die() {
  if @stream.pour.can_turn() { sound.knock() }
  @stream.turn()
}

action run_stream() {
  restart if running

  var last_frame = await Window.next_frame()
  while @poured is none {
    now = await Window.next_frame()

    // A hidden tab gets no frames, so a long gap counts as a short one and the pour waits.
    let_flow(min(now - last_frame, 100.0) / 1000.0)
    last_frame = now
  }

  finish_die()
  @phase = :setting
  await sleep(time_to_set)
  @phase = :judged
}

fn let_flow(seconds: F64) {
  pips_before = @stream.pour.pips_left
  @stream.advance(seconds)
  pour = @stream.pour
  if pour.pips_left < pips_before { sound.plink(pour.faces[pour.face_up]) }
}

fn finish_die() {
  in_play.judge(@stream.pour)
  if @closed_circle is some(circle) {
    saves.keep(circle)
    sound.fanfare(circle.pieces.size)
  } else {
    sound.sigh()
  }
}

fn move_on() {
  if @closed_circle is none { return refill_funnel() }
  came_from = @old_piece?.color
  in_play.move_on()
  clear_bench(came_back_from: came_from)
}

pub fn pour_again(color: Color) {
  in_play.pour_again(color)
  clear_bench()
}

pub fn keep_old_die() {
  came_from = @old_piece?.color
  in_play.keep_old_die()
  clear_bench(came_back_from: came_from)
}

// After a miss, a new plan begins as the die that missed.
pub fn begin_plan() {
  sketch.begin(@poured else @old_piece?.die.sorted() else ordinary)
  refill_funnel()
}

pub fn take_hint(challenge: Challenge) {
  begin_plan()
  sketch.follow_hint(challenge)
  saves.count(hints: 1)
}

pub fn abandon_pour() {
  if @is_pouring { refill_funnel() }
}

// Returns false if some other circle has been saved, which this tab then takes up.
pub fn begin_anew(given_up: Circle?) -> Bool {
  rivals = ladder.random_rivals(Random.below(1_000_000), @pieces)
  if not saves.begin_game(rivals, given_up) { return false }
  in_play.begin_anew(rivals)
  clear_bench()
  true
}

// What a crash took comes back a moment after the page opens.
task finish_opening {
  opening = await saves.inspect()
  saves.recover(opening)
  if in_play.reopen() { clear_bench() }
  if opening.has_lost_game() { in_play.report_unreadable_save() }
}

// Another tab may be the one to put that back, so none is followed, or blamed, until then.
task follow_other_tabs {
  run while not saves.is_opening
  restart on saves.outside_changes

  if in_play.follow_save() { clear_bench() }
}

fn clear_bench(came_back_from: Color? = none) {
  @came_back_from = came_back_from
  sketch.clear()
  refill_funnel()
}

fn refill_funnel() {
  run_stream.stop()
  @stream = Stream(0.0)
  @phase = :ready
}
