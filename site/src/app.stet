// Where the page starts, and the claims about all of it. Stet only takes those in this file, and
// they cover every control, even one that's added later.
import widgets/dialog
import ./bench { Aids }
import ./finale { Finale }
import ./frame { Frame }
import ./game
import ./in_play
import ./masthead { Masthead }
import ./modal { Modal }
import ./new_game
import ./notice { Notice }
import ./opening { Opening }
import ./pour { Pour }
import ./saves
import ./tabletop { Tabletop }

view Page() { <Frame/> }

// A die joins the circle only by being poured. tabletop.stet proves that it takes a finished pour,
// and these say that only the running stream can land a pip, or have a pour judged.
claim never uses Pour.land_pip except [game.run_stream]
claim never uses Tabletop.judge except [game.run_stream]

// The only other dice are saved ones, which are read as the page opens or when another tab saves.
// A circle is only saved if a pour has just closed it.
claim never uses Tabletop.resume except [in_play.tabletop]
claim never uses Tabletop.reopen except [game.finish_opening]
claim never uses saves.recover except [game.finish_opening]
claim never uses Tabletop.follow except [game.follow_other_tabs]

claim before saves.keep(circle) {
  any Tabletop.judge(judged, _) returned _ { judged.closed_circle == circle }
}

// A die is only poured again if it's chosen at the finale, and only its own button calls that off.
claim never uses Tabletop.pour_again except [Finale]
claim never uses Tabletop.keep_old_die except [Aids]

// Only a new game takes dice away, and only New game and the finale's button begin one.
claim never uses Tabletop.begin_anew except [game.begin_anew]
claim never uses saves.begin_game except [game.begin_anew]
claim never uses game.begin_anew except [new_game.ask]
claim never uses new_game.ask except [Masthead, Finale]

// The table is only cleared once the save has been, so a circle that was spared is taken up.
claim before Tabletop.begin_anew(_, _) { saves.begin_game returned true }

// A save is only called unreadable if the page opened on it, and couldn't put it back.
claim before Tabletop.report_unreadable_save(_) {
  any saves.inspect() returned found {
    saves.recover(found) returned _ and Opening.has_lost_game(found) returned true
  }
}

// Short of a new game, the player is told of a loss until they dismiss it or start a pour.
claim never uses Tabletop.dismiss_loss except [Notice, game.start_pour]

claim never uses Storage.set except [
  saves.keep,
  saves.begin_game,
  saves.count,
  saves.set_pace,
  saves.toggle_sound,
  saves.recover,
  saves.update_backup,
]

// A circle is never given up without asking, finished or not, on the table or in the save.
claim before game.begin_anew(_) {
  dialog.confirm returned true or Tabletop.has_poured_die returned false
}

claim before saves.begin_game(_, given_up) { dialog.confirm returned true or given_up is none }

// A dialog that's added later opens at its top too.
claim never uses dialog.Dialog except [Modal]
