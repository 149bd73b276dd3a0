// The review of the game on the screen.
import ./background
import ./play
import ./review { Review }

// This is none until the review has been asked for and worked out.
pub var review: Review? = none
pub live is_open = open.running or @review is not none

pub action open() {
  skip if running

  @review = await background.go_over(play.game)
}

pub fn close() {
  open.stop()
  @review = none
}
