// What the browser keeps between visits.
import json { Json }
import storage
import ./backup
import ./circle { Circle }
import ./die { Die }
import ./progress { Progress }
import ./stream { Pace }

pub data Settings { pace: Pace = :steady, has_sound: Bool = true }
Settings is Json

// This goes up whenever another tab saves its progress.
pub var outside_changes = 0

live progress_slot =
  storage.slot("progress", Progress {}, on.outside_change: { @outside_changes += 1 })

live settings_slot = storage.slot("settings", Settings {})

pub live progress = @progress_slot.value
pub live settings = @settings_slot.value

// Until the backup has been read, it may be all that's left of a game.
var may_replace_backup = false

// The last that this tab could read, unless it's been erased since.
var last_readable: Progress? = none

// Puts back what a crash took, or a save that can't be read. Returns false if the page opened on
// such a save, and there's no game to put in its place.
pub fn recover() -> Bool {
  is_readable = not (@progress_slot.is_unreadable or @progress.is_spoiled())
  opened_at = backup.stamp_of_save()
  answer = await backup.read()
  @may_replace_backup = true

  // A later try may work, so it's left alone until the player goes on without it.
  if answer is :failed { return is_readable }

  // Another tab may have put it back first, and gone on from there.
  @progress_slot.read_again()
  if answer is :found(latest) and latest.replaces(backup.stamp_of_save(), is_readable) {
    @progress_slot.set(latest.progress)
  }

  update_backup()
  if is_readable { return true }
  :found(latest) = answer else return false
  latest.replaces(opened_at, is_readable) and latest.progress.standing() is not none
}

// This goes by the save itself, so it covers a tab that has closed or runs an older build.
task back_up_each_save {
  restart on @progress_slot.found

  if not @progress_slot.is_unreadable { @last_readable = @progress_slot.found }
  update_backup()
}

fn update_backup() {
  if not @may_replace_backup or @progress_slot.has_failed or @progress_slot.is_unreadable { return }
  if @progress_slot.found is some(saved) { backup.write(saved) } else { backup.erase() }
}

pub fn count(pours: Size = 0, hints: Size = 0) {
  // Counted from nothing, an unreadable save would become a sound one with no dice, and the next
  // page would start over without a word.
  @progress_slot.read_again()
  if @progress_slot.is_unreadable and @last_readable is some(saved) { @progress_slot.set(saved) }
  @progress_slot.change(it => it.count(pours, hints))
}

pub fn keep(circle: Circle) { @progress_slot.change(it => it.keep(circle)) }

pub fn begin_game(rivals: [Die], given_up: Circle?) -> Bool {
  @progress_slot.change(it => it.begin_game(rivals, given_up))
}

pub fn set_pace(pace: Pace) { @settings_slot.change(it => it.pace = pace) }

pub fn toggle_sound() { @settings_slot.change(it => it.has_sound = not it.has_sound) }
