// The page's frame, and its keys.
import widgets/dialog
import ./bench { Aids, Bench }
import ./brief { Brief }
import ./circle { Challenge, full_circle }
import ./duel { Duel, Link }
import ./finale { Finale }
import ./game
import ./goals { Goals }
import ./in_play
import ./masthead { Masthead }
import ./modal { Modal }
import ./new_game
import ./notice { Notice }
import ./opening { Opening }
import ./pour { Pour }
import ./presses
import ./ring { Ring }
import ./saves
import ./scorecard { Scorecard }
import ./tabletop { Tabletop }

// A die joins the circle only by being poured. tabletop.stet proves that it takes a finished pour,
// and these say that only the running stream can land a pip, or have a pour judged.
claim never uses Pour.land_pip except [game.run_stream]
claim never uses Tabletop.judge except [game.run_stream]

// The only other dice are saved ones, which are read as the page opens or when another tab saves.
// A circle is only saved if a pour has just closed it.
claim never uses Tabletop.resume except [in_play.tabletop]
claim never uses Tabletop.reopen except [game.finish_opening]
claim never uses saves.recover except [game.finish_opening]
claim never uses Tabletop.follow except [game.follow_other_tabs]

claim before saves.keep(circle) {
  any Tabletop.judge(judged, _) returned _ { judged.closed_circle == circle }
}

// A die is only poured again if it's chosen at the finale, and only its own button calls that off.
claim never uses Tabletop.pour_again except [Finale]
claim never uses Tabletop.keep_old_die except [Aids]

// Only a new game takes dice away, and only New game and the finale's button begin one.
claim never uses Tabletop.begin_anew except [game.begin_anew]
claim never uses saves.begin_game except [game.begin_anew]
claim never uses game.begin_anew except [new_game.ask]
claim never uses new_game.ask except [Masthead, Finale]

// The table is only cleared once the save has been, so a circle that was spared is taken up.
claim before Tabletop.begin_anew(_, _) { saves.begin_game returned true }

// A save is only called unreadable if the page opened on it, and couldn't put it back.
claim before Tabletop.report_unreadable_save(_) {
  any saves.inspect() returned found {
    saves.recover(found) returned _ and Opening.has_lost_game(found) returned true
  }
}

// Short of a new game, the player is told of a loss until they dismiss it or start a pour.
claim never uses Tabletop.dismiss_loss except [Notice, game.start_pour]

claim never uses Storage.set except [
  saves.keep,
  saves.begin_game,
  saves.count,
  saves.set_pace,
  saves.toggle_sound,
  saves.recover,
  saves.update_backup,
]

// A circle is never given up without asking, finished or not, on the table or in the save.
claim before game.begin_anew(_) {
  dialog.confirm returned true or Tabletop.has_poured_die returned false
}

claim before saves.begin_game(_, given_up) { dialog.confirm returned true or given_up is none }

// A dialog that's added later opens at its top too.
claim never uses dialog.Dialog except [Modal]

view Page() {
  <div
    class="table-top dark"
    role="presentation"
    on.keydown={hear_key(event)}
    on.click={presses.note_click(event)}
  >
    <Masthead/>
    <Notice/>
    match game.standing {
      :playing(challenge) => <Workshop challenge={challenge}/>
      :finished(circle) => <Finale circle={circle} key={circle}/>
    }
    <dialog.ConfirmDialog/>
  </div>
}

view Workshop(challenge: Challenge) {
  <main class="workshop" class.pouring-again={challenge.aim is :strengthen(_)}>
    <Brief challenge={challenge}/>
    <Bench challenge={challenge}/>
    <Goals challenge={challenge}/>
    <CircleSoFar challenge={challenge}/>
  </main>
}

view CircleSoFar(challenge: Challenge) {
  var chosen: Link? = none
  live is_open = challenge.aim is :widen(_) and game.closed_circle is none

  <section class="circle-so-far panel">
    <h3>"Your circle"</h3>
    <p>
      "Each die beats the one that it points to: it rolls higher more often than lower. "
      match challenge.aim {
        :widen(_) => "Can you grow the circle to {full_circle}?"
        :strengthen(_) => "Wider wins make it stronger."
      }
    </p>
    <Ring
      pieces={game.pieces}
      missing={if @is_open { challenge.color_to_pour() } else { none }}
      current={if challenge.aim is :strengthen(repour) { repour.old_piece().color } else { none }}
      is_locked={game.is_pouring}
      on.choose={@chosen = value}
    />
    <p class="tip">"Choose a die to roll it against the one that beats it."</p>
    <Scorecard/>
  </section>
  if @chosen is some(link) {
    <Modal label="Two dice from the circle" close_label="Back to the funnel" on.close={@chosen = none}>
      <Duel link={link}/>
    </Modal>
  }
}

// Space belongs to whichever control has the focus, and otherwise to the pour.
fn hear_key(event: KeyEvent) {
  match event.key {
    " " if event.target_is_self => presses.key_down(event)
    "Escape" => game.abandon_pour()
    else => return
  }
}
