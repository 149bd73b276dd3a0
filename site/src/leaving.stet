// Choosing another evening or opponent, which first asks about a game that's in progress.
import widgets/dialog
import ./game { Game }
import ./opponent { Opponent }
import ./play
import ./service { Swap, is_legal }
import ./tonight
import ./week { Occasion }

pub type Choice = evening(Occasion) | opponent(Opponent)

pub action choose(choice: Choice) {
  restart if running

  match choice {
    // Choosing the night that's on show keeps its game.
    :evening(:night(night)) if tonight.occasion == :night(night) => tonight.call_off_pot_luck()
    :opponent(chosen) if chosen == play.opponent => return

    // Someone who keeps playing doesn't want a pot luck to replace their game either.
    _ if not await may_leave(play.game) => tonight.call_off_pot_luck()
    :evening(chosen) => tonight.open(chosen)
    :opponent(chosen) => play.start_against(chosen)
  }
}

fn may_leave(played: Game) -> Bool {
  spec is_in_progress = played.moments.size > 1 and any swap: Swap { is_legal(played.now(), swap) }
  claim if result and is_in_progress { dialog.confirm returned true }
  claim result or is_in_progress

  if played.swaps_made() == 0 or played.now().is_over() { return true }
  await dialog.confirm(
    "Leave this game?",
    accept: "Leave",
    decline: "Keep playing",
    is_destructive: true,
  )
}
