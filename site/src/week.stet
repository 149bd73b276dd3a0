// The seven nights of the week. Each can be won against perfect play, and each teaches one idea.
import json { Json }
import ./kitchen { Evening, Plan }
import ./service { Swap }

pub table Night | title: Str  | lesson: Str {
  monday        | "Monday"    | "The kitchen has shuffled every word's first sound, and the arrows show where each belongs. Put more words right than Spooner does."
  tuesday       | "Tuesday"   | "Whoever takes the last tip has to open the next loop. Must that be you?"
  wednesday     | "Wednesday" | "You don't have to finish a loop. A pair that you leave shut is cheap to offer later."
  thursday      | "Thursday"  | "There are four tips for the taking. Look at the long loops before you touch them."
  friday        | "Friday"    | "It's a full house. Generosity may have to become a habit."
  saturday      | "Saturday"  | "The kitchen closes early, and not everyone will eat. Count the swaps."
  sunday        | "Sunday"    | "The margin is thin tonight, so every gift has to be just the right size."
}

pub Night is Json

pub fn Night.evening(self) -> Evening {
  match self {
    :monday => evening([4, 2, 2, 2, 3, 3], Swap { a: 12, b: 14 }, swaps: 18, seed: 1)
    :tuesday => evening([3, 2, 5, 2], Swap { a: 0, b: 4 }, swaps: 14, seed: 2)
    :wednesday => evening([3, 2, 3, 3, 3, 2], Swap { a: 5, b: 14 }, swaps: 18, seed: 13)
    :thursday => evening([2, 2, 5, 2, 5, 4], Swap { a: 1, b: 3 }, swaps: 22, seed: 4)
    :friday => evening([3, 2, 4, 3, 3, 5], Swap { a: 4, b: 6 }, swaps: 22, seed: 25)
    :saturday => evening([3, 2, 4, 4, 4, 3], Swap { a: 4, b: 15 }, swaps: 13, seed: 6)
    :sunday => evening([3, 2, 3, 3, 5, 2], Swap { a: 5, b: 16 }, swaps: 20, seed: 7)
  }
}

fn evening(sizes: [Int], join: Swap, swaps: Size, seed: Int) -> Evening {
  kitchen.cook(Plan { sizes, join, swaps }, seed)
}

// What can be chosen on the calendar. A pot luck is a new room each time.
pub type Occasion = night(Night) | pot_luck

// After the week's last night, there's always another pot luck.
pub fn Occasion.next(self) -> Occasion {
  if self is :night(night) and Night.all.get(Int(night) + 1) is some(later) { return :night(later) }

  :pot_luck
}
