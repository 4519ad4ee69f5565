// The page's one table. Only a var's own file can assign to it, so the rest of the page can't put
// another table in its place, around the claims on its methods. Keep this file to plain calls.
import ./die { Die }
import ./piece { Color }
import ./pour { Pour }
import ./saves
import ./tabletop { Tabletop }

var tabletop = Tabletop.resume(saves.progress)
pub live now = @tabletop

pub fn reopen() -> Bool { @tabletop.reopen(saves.progress) }

pub fn judge(pour: Pour) { @tabletop.judge(pour) }

pub fn move_on() { @tabletop.move_on() }

pub fn pour_again(color: Color) { @tabletop.pour_again(color) }

pub fn keep_old_die() { @tabletop.keep_old_die() }

pub fn follow_save() -> Bool { @tabletop.follow(saves.progress) }

pub fn report_unreadable_save() { @tabletop.report_unreadable_save() }

pub fn dismiss_loss() { @tabletop.dismiss_loss() }

pub fn begin_anew(rivals: [Die]) { @tabletop.begin_anew(rivals) }
