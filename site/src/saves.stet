// What the browser keeps between visits.
import json { Json }
import storage
import ./circle { Circle }
import ./die { Die }
import ./progress { Progress }
import ./stream { Pace }

pub data Settings { pace: Pace = :steady, has_sound: Bool = true }
Settings is Json

// This goes up whenever another tab saves its progress.
pub var outside_changes = 0

live progress_slot =
  storage.slot("progress", Progress {}, on.outside_change: { @outside_changes += 1 })

live settings_slot = storage.slot("settings", Settings {})

pub live progress = @progress_slot.value
pub live settings = @settings_slot.value

pub fn count(pours: Size = 0, hints: Size = 0) {
  @progress_slot.change(it => it.count(pours, hints))
}

pub fn keep(circle: Circle) { @progress_slot.change(it => it.keep(circle)) }

pub fn begin_game(rivals: [Die], given_up: Circle?) -> Bool {
  @progress_slot.change(it => it.begin_game(rivals, given_up))
}

pub fn set_pace(pace: Pace) { @settings_slot.change(it => it.pace = pace) }

pub fn toggle_sound() { @settings_slot.change(it => it.has_sound = not it.has_sound) }
