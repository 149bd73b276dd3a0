// The evening that's on show. It changes when another opens, or when Table Two orders.
import ./background
import ./leaving
import ./ordering { take_order }
import ./play
import ./progress
import ./week { Occasion }

pub var occasion = Occasion.night(progress.first_night_to_win())
pub var evening = progress.first_night_to_win().evening()

// A night opens at once, but a pot luck has to cook, and play goes on meanwhile.
pub action open(chosen: Occasion) {
  restart if running

  match chosen {
    :night(night) => @evening = night.evening()
    :pot_luck => {
      @evening = await background.pot_luck(Random.below(1_000_000_000))

      // A question that was asked meanwhile is about the game that this replaces.
      leaving.choose.stop()
    }
  }

  @occasion = chosen
  play.start_over()
}

pub live is_cooking = open.running

pub fn call_off_pot_luck() { open.stop() }

// The order pad's lines quote the plates, so the dish can't change under them.
pub live can_order = play.game.swaps_made() == 0

pub fn order(text: Str) {
  // It's still the same puzzle, and a hint that was taken for it still counts.
  claim identical(play.game, old play.game) and play.had_help == old play.had_help
  claim identical(@evening.start, old @evening.start)
  claim if fails { identical(@evening, old @evening) }

  if not @can_order { panic("an order came after a swap") }
  @evening = take_order(@evening, text)
}
