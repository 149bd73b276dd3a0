// The game that's on the screen, and each way that it can change.
import ./chimes
import ./game { Game }
import ./going_over
import ./hints
import ./looking_back
import ./opponent { Opponent }
import ./picking
import ./progress
import ./service { Swap }
import ./spooner
import ./tonight

pub var game = Game(tonight.evening.start)
pub var opponent = Opponent.spooner

// Help rules out a star, until the game is started over.
pub var had_help = false

pub live now = @game.now()
pub live is_over = @now.is_over()
pub live can_move = not @is_over and not spooner.is_serving and looking_back.look is none

// A room can look new though help has ruled out its star.
pub live can_start_over = @game.swaps_made() > 0 or @had_help

pub fn make(swap: Swap) {
  tips = @now.tips_for(swap)
  if not @game.play(swap) { return }
  chimes.announce_swap(tips)
  dismiss_all()
  has_beaten_spooner = @is_over and @opponent == :spooner and @now.leader() == :you
  if has_beaten_spooner and tonight.occasion is :night(night) {
    progress.note_win(night, @had_help)
  }
}

pub fn note_help() { @had_help = true }

// Undoes the last swap that a person made, and any of Spooner's since.
pub fn take_back() {
  if @game.last_swap_by(@opponent.people()) is some(moment) { play_from(moment) }
}

// Undoes every swap since this moment.
pub fn play_from(moment: Int) {
  @game.rewind(moment)
  note_help()
  going_over.close()
  dismiss_all()
}

pub fn start_over() {
  @game = Game(tonight.evening.start)
  @had_help = false
  going_over.close()
  dismiss_all()
}

pub fn start_against(chosen: Opponent) {
  @opponent = chosen
  start_over()
}

// Puts down a picked word, clears any hint and stops looking back, which leaves the game as it
// stands. None of those can outlast the position that it was about.
pub fn dismiss_all() {
  picking.put_down()
  hints.clear()
  looking_back.stop()
}
