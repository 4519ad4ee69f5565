// What the page finds as it opens, and the two things that it has to decide from that.
import ./backup { Answer }
import ./progress { Progress }

// The save is as it was before the backup was read, which takes a moment.
pub data Opening { is_save_unreadable: Bool, save_stamp: Size, backup: Answer }

// What a crash took, or what an unreadable save held. Another tab may have put that back first and
// gone on from there, so this goes by the stamp that the save has now.
pub fn Opening.save_to_put_back(self, stamp_now: Size) -> Progress? {
  // A backup that's behind is never used, since it may be of a game that was given up.
  claim if result is some(saved) {
    @backup is :found(latest) and saved == latest.progress and latest.stamp >= stamp_now
  }

  :found(latest) = @backup else return none
  was_set_back = stamp_now < latest.stamp
  can_be_mended = @is_save_unreadable and stamp_now == latest.stamp
  if was_set_back or can_be_mended { latest.progress } else { none }
}

// Whether the save couldn't be read, and there's no game to put in its place. It makes no
// difference which tab puts one back, so this goes by the stamp that the page opened on.
pub fn Opening.has_lost_game(self) -> Bool {
  claim result
    == (@is_save_unreadable
      and not (@save_to_put_back(@save_stamp) is some(saved) and saved.standing() is not none))

  if not @is_save_unreadable { return false }
  :found(latest) = @backup else return true
  latest.stamp < @save_stamp or latest.progress.standing() is none
}
