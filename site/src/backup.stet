// A copy of the save that outlasts a crash. A browser may take a minute to write its texts to disk,
// but it writes a file at once.
import browser
import json { Json }
import ./progress { Progress }

// The latest stamp is also kept as a text, beside the save. A crash sets those two back together,
// so the backup is ahead of the save if its stamp is later than that one.
pub data Backup { stamp: Size, progress: Progress }
Backup is Json { is_saved = true }

const file_key = "progress.backup"
const stamp_key = "progress.stamp"

pub fn stamp_of_save() -> Size {
  Size.of(Storage.get(:local, stamp_key)?.to_int() else 0) else 0
}

pub type Answer = found(Backup) | missing | failed

pub fn read() -> Answer { await race(() => await read_file(), () => await give_up()) }

fn read_file() -> Answer {
  answer = await Storage.get_file(file_key)
  if answer is :missing { return :missing }
  :found(file) = answer else return :failed
  text = await Files.read_text(file) else return :failed
  :found(json.try_decode<Backup>(text) else return :failed)
}

// A browser that never answers mustn't leave the page opening for ever.
fn give_up() -> Answer {
  await sleep(10s)
  :failed
}

// If a write fails, the save is still there. By the clock, it's then later than any old backup.
pub action write(progress: Progress) {
  overlap if running

  var stamp = stamp_of_save()
  stamp.add_capped(1)
  stamp = max(stamp, Size.of(Clock.now().ms()) else 0)
  _ = Storage.set(:local, stamp_key, "{stamp}")
  _ = await Storage.set_file(
    file_key,
    File([json.encode(Backup { stamp, progress })], "backup.json"),
  )
}

pub action erase() {
  overlap if running

  _ = await Storage.set_file(file_key, none)
}
