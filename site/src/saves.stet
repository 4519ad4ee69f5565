// What the browser keeps between visits.
import json { Json }
import storage
import ./backup
import ./circle { Circle }
import ./die { Die }
import ./opening { Opening }
import ./progress { Progress }
import ./stream { Pace }

pub data Settings { pace: Pace = :steady, has_sound: Bool = true }
Settings is Json

// This goes up whenever another tab saves its progress.
pub var outside_changes = 0

live progress_slot =
  storage.slot("progress", Progress {}, on.outside_change: { @outside_changes += 1 })

live settings_slot = storage.slot("settings", Settings {})

pub live progress = @progress_slot.value
pub live settings = @settings_slot.value

// A save is unreadable if it's garbled, so that its text doesn't decode, or spoiled, so that it
// decodes but holds no game. The player is told of both alike. But a spoiled save still has its
// scorecard, so once the page is open it's counted on and backed up like any other.
live is_garbled = @progress_slot.is_unreadable

// Until the backup has been read, it may be all that's left of a game, so it isn't replaced.
pub var is_opening = true

// The last save that this tab could decode, unless it's been erased since.
var last_decoded: Progress? = none

// This changes nothing. `recover` acts on what it finds.
pub fn inspect() -> Opening {
  is_save_unreadable = @is_garbled or @progress.is_spoiled()
  save_stamp = backup.stamp_of_save()
  Opening { is_save_unreadable, save_stamp, backup: await backup.read() }
}

// Puts back what a crash took, or a save that can't be read.
pub fn recover(opening: Opening) {
  @is_opening = false

  // A later try may read the backup, so it's left alone until the player goes on without it.
  if opening.backup is :failed { return }

  @progress_slot.read_again()
  if opening.save_to_put_back(backup.stamp_of_save()) is some(saved) { @progress_slot.set(saved) }
  update_backup()
}

// This goes by the save itself, so it covers a tab that has closed or runs an older build.
task back_up_each_save {
  restart on @progress_slot.found

  if not @is_garbled { @last_decoded = @progress_slot.found }
  update_backup()
}

fn update_backup() {
  if @is_opening or @progress_slot.has_failed or @is_garbled { return }
  if @progress_slot.found is some(saved) { backup.write(saved) } else { backup.erase() }
}

// A change to a garbled save starts from nothing. A count would then make it a sound one with no
// dice, and the next page would start over without a word. A circle or a new game brings its dice.
fn mend_if_garbled() {
  @progress_slot.read_again()
  if @is_garbled and @last_decoded is some(saved) { @progress_slot.set(saved) }
}

pub fn count(pours: Size = 0, hints: Size = 0) {
  mend_if_garbled()
  @progress_slot.change(it => it.count(pours, hints))
}

pub fn keep(circle: Circle) { @progress_slot.change(it => it.keep(circle)) }

pub fn begin_game(rivals: [Die], given_up: Circle?) -> Bool {
  @progress_slot.change(it => it.begin_game(rivals, given_up))
}

pub fn set_pace(pace: Pace) { @settings_slot.change(it => it.pace = pace) }

pub fn toggle_sound() { @settings_slot.change(it => it.has_sound = not it.has_sound) }
