// The hint for the waiter whose turn it is.
import ./background
import ./picking
import ./play
import ./solver { Advice }

pub var advice: Advice? = none

pub action ask() {
  skip if running

  picking.put_down()
  @advice = await background.advise(play.now)
  play.note_help()
}

// A hint that's still being worked out never shows, and doesn't count as help.
pub fn clear() {
  ask.stop()
  @advice = none
}
