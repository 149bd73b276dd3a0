// The swap that someone is in the middle of making.
import ./narration
import ./play
import ./service { Swap }

// Something in the dining room that can be pressed.
pub type Target = plate(word: Int) | coin(Swap)

// This is the first word of a swap, while the second is being chosen.
pub var picked: Int? = none
var pointed_at: Target? = none
pub var complaint: Text? = none

// This is the swap that pressing the thing under the pointer, or the focus, would make.
pub live swap_in_mind: Swap? = if play.can_move
    and swap_pointed_at() is some(swap)
    and play.now.refusal(swap) is none {
  swap
} else {
  none
}

fn swap_pointed_at() -> Swap? {
  match try @pointed_at {
    :plate(word) => Swap { a: try @picked, b: word }
    :coin(swap) => swap
  }
}

pub fn point_at(target: Target?) { @pointed_at = target }

pub fn press(target: Target) {
  if not play.can_move { return }
  match target {
    :coin(swap) => play.make(swap)
    :plate(word) => press_plate(word)
  }
}

fn press_plate(word: Int) {
  first = @picked else return pick(word)
  if first == word { return put_down() }
  swap = Swap { a: first, b: word }
  refusal = play.now.refusal(swap) else return play.make(swap)

  // They may have changed their mind about the first word, so this one takes its place.
  pick(word)
  @complaint = narration.excuse(refusal)
}

fn pick(word: Int) {
  @complaint = narration.why_stuck(play.now, word)
  if @complaint is none { @picked = word }
}

pub fn put_down() {
  @picked = none
  @pointed_at = none
  @complaint = none
}
