// Showing the room as it was at an earlier moment, which changes nothing in the game.
import ./play
import ./service { Swap }

// The review marks a slip's better swap. That isn't a hint, and doesn't count as help.
pub data Look { moment: Int, better_swap: Swap? = none }

pub var look: Look? = none

// This is the moment that the room, the score and the list of loops show.
pub live shown = play.game.moments[@look?.moment else play.game.swaps_made()]

pub fn show(wanted: Look) {
  play.dismiss_all()
  @look = wanted
}

pub fn stop() { @look = none }
