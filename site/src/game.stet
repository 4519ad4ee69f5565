// The state of the game, and what the player can do to it.
import ./circle { Challenge }
import ./die { Pips }
import ./ladder
import ./stream { Pace, Stream }

// A press that just misses the last pip mustn't sweep the result away, so a die first has to set.
const time_to_set = 700ms

pub type Phase = ready | pouring | setting | judged

pub var standing = ladder.replay(ladder.first_rivals)
pub var phase = Phase.ready
pub var stream = Stream(0.0)

pub live poured = @stream.pour.finished_die()

pub live closed_circle = if @standing is :playing(challenge) and @poured is some(die) {
  challenge.close_with(die)
} else {
  none
}

pub live faces_on_show: List<Pips> = if @phase == :ready { [] } else { @stream.pour.faces_so_far() }

// The whole game can be played with this one button.
pub fn press() {
  :playing(challenge) = @standing else return
  match @phase {
    :ready => start_pour(challenge)
    :pouring => @stream.turn()
    :setting => return
    :judged => move_on()
  }
}

fn start_pour(challenge: Challenge) {
  @stream = Stream(Pace.steady.pips_per_second(challenge.circle_size()))
  @phase = :pouring
  run_stream()
}

action run_stream() {
  restart if running

  var last_frame = await Window.next_frame()
  while @poured is none {
    now = await Window.next_frame()

    // A hidden tab gets no frames, so a long gap counts as a short one and the pour waits.
    @stream.advance(min(now - last_frame, 100.0) / 1000.0)
    last_frame = now
  }

  @phase = :setting
  await sleep(time_to_set)
  @phase = :judged
}

fn move_on() {
  if @closed_circle is some(circle) { @standing = ladder.standing_after(circle) }
  refill_funnel()
}

pub fn abandon_pour() {
  if @phase == :pouring { refill_funnel() }
}

fn refill_funnel() {
  run_stream.stop()
  @stream = Stream(0.0)
  @phase = :ready
}
