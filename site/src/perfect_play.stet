// What perfect play is worth, by trying every line. This is never run: the solver is proved to
// agree with it.
import ./service { Service, Swap, is_legal, outcome, tips_left }

// How many more tips the waiter whose turn it is will earn from here on than the other will.
pub spec fn worth(now: Service) -> Int {
  opaque

  claim every swap: Swap {
    if is_legal(now, swap) { worth_of(now, swap) <= result }
  }

  claim (any swap: Swap { is_legal(now, swap) and worth_of(now, swap) == result })
    or (result == 0 and every swap: Swap { not is_legal(now, swap) })
  claim -most_to_gain(now) <= result <= most_to_gain(now)
  decreases (now.swaps_left, all_legal(now).size + 1)

  if all_legal(now).size == 0 { 0 } else { best_among(now, all_legal(now)) }
}

spec fn best_among(now: Service, swaps: [Swap]) -> Int {
  opaque

  require swaps.size > 0
  claim every swap in swaps { worth_of(now, swap) <= result }
  claim any swap in swaps { worth_of(now, swap) == result }
  claim -most_to_gain(now) <= result <= most_to_gain(now)
  decreases (now.swaps_left, swaps.size)

  first = worth_of(now, swaps[0])
  if swaps.size == 1 { first } else { max(first, best_among(now, swaps[1..])) }
}

// A waiter who earns a tip moves again, and otherwise the other waiter takes over.
pub spec fn worth_of(now: Service, swap: Swap) -> Int {
  claim -most_to_gain(now) <= result <= most_to_gain(now)
  decreases (now.swaps_left, 0)

  if not is_legal(now, swap) { return 0 }
  (tips, rest) = (now.tips_for(swap), worth(outcome(now, swap)))
  if tips > 0 { tips + rest } else { -rest }
}

pub spec fn all_legal(now: Service) -> [Swap] {
  opaque

  claim every swap: Swap { result.has(swap) == is_legal(now, swap) }

  words = range_list(0, now.board.size())
  pairs = words.flat_map(a => words.map(b => Swap { a, b }))
  prove every swap: Swap {
    if is_legal(now, swap) { pairs.has(swap) }
  } by {
    prove words[swap.a] == swap.a
    prove words.map(b => Swap { a: swap.a, b })[swap.b] == swap
  }

  pairs.filter(swap => is_legal(now, swap))
}

// Nobody can gain more than the tips that are left, or more than two a swap.
pub spec fn most_to_gain(now: Service) -> Int { min(tips_left(now), 2 * now.swaps_left) }

pub spec fn is_best(now: Service, swap: Swap) -> Bool {
  is_legal(now, swap) and worth_of(now, swap) == worth(now)
}
