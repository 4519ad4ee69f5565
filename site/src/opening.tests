import ./backup { Backup }
import ./ladder { first_rivals }

const game = Progress { history: first_rivals, hints: 1 }

fn opening(is_save_unreadable: Bool, backup_stamp: Size, backed_up: Progress = game) -> Opening {
  backup = Backup { stamp: backup_stamp, progress: backed_up }
  Opening { is_save_unreadable, save_stamp: 5, backup: :found(backup) }
}

test "a sound save gives way only to a later backup, and an unreadable one to its own too" {
  expect opening(false, 6).save_to_put_back(5) == game
  expect opening(false, 5).save_to_put_back(5) is none
  expect opening(true, 5).save_to_put_back(5) == game
  expect opening(true, 4).save_to_put_back(5) is none
}

test "a game that another tab has put back first is neither put back again nor lost" {
  expect opening(true, 5).save_to_put_back(7) is none and not opening(true, 5).has_lost_game()
}

test "an unreadable save is lost if its backup is behind, has no game or wasn't read" {
  expect opening(true, 4).has_lost_game() and not opening(false, 4).has_lost_game()
  expect opening(true, 5, backed_up: Progress { hints: 1 }).has_lost_game()
  expect Opening { ..opening(true, 5), backup: each(Answer.missing, :failed) }.has_lost_game()
}
