// The game that's on the screen, and the swap that someone is in the middle of making.
import ./game { Game }
import ./narration
import ./service { Swap }
import ./week { Night }

// Something in the dining room that can be pressed.
pub type Target = plate(word: Int) | coin(Swap)

pub var evening = Night.monday.evening()
pub var game = Game(@evening.start)

// This is the first word of a swap, while the second is being chosen.
pub var picked: Int? = none
var pointed_at: Target? = none
pub var complaint: Text? = none

pub live now = @game.now()
pub live is_over = @now.is_over()
pub live can_move = not @is_over

// This says what pressing the thing under the pointer, or the focus, would do.
pub live preview = if @can_move and swap_in_mind() is some(swap) {
  narration.preview(@evening.menu, @now, swap)
} else {
  none
}

fn swap_in_mind() -> Swap? {
  match try @pointed_at {
    :plate(word) => Swap { a: try @picked, b: word }
    :coin(swap) => swap
  }
}

pub fn point_at(target: Target?) { @pointed_at = target }

pub fn press(target: Target) {
  if not @can_move { return }
  match target {
    :coin(swap) => make(swap)
    :plate(word) => press_plate(word)
  }
}

fn press_plate(word: Int) {
  first = @picked else return pick(word)
  if first == word { return put_down() }
  swap = Swap { a: first, b: word }
  refusal = @now.refusal(swap) else return make(swap)

  // They may have changed their mind about the first word, so this one takes its place.
  pick(word)
  @complaint = narration.excuse(refusal)
}

fn pick(word: Int) {
  @complaint = narration.why_stuck(@now, word)
  if @complaint is none { @picked = word }
}

pub fn put_down() {
  @picked = none
  @pointed_at = none
  @complaint = none
}

fn make(swap: Swap) {
  if @game.play(swap) { put_down() }
}
