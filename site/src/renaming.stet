// Words at one table are interchangeable: renaming them doesn't change what a position is worth.
// That's what lets the solver remember a position by its shape. None of this is ever run.
import ./board { loop_of }
import ./perfect_play { all_legal, is_best, worth, worth_of }
import ./service {
  Service, Swap, is_garbled, is_legal, is_straight_back, legal_either_way, outcome, shows_a_tip,
  sit_near,
}

// `of[word]` is what a word is called in another position.
pub spec data Names { of: List<Int> }

// `there` gives the name in `other` of each garbled word in `one`, and `back` undoes it.
pub spec fn are_alike(one: Service, other: Service, there: Names, back: Names) -> Bool {
  one.swaps_left == other.swaps_left
    and one.room.columns == other.room.columns
    and renames(one, other, there, back)
    and renames(other, one, back, there)
}

pub spec fn renames(one: Service, other: Service, there: Names, back: Names) -> Bool {
  there.of.size == one.board.size()
    and back.of.size == other.board.size()
    and every word in 0..there.of.size {
      if is_garbled(one, word) { has_twin(one, other, there, back, word) }
    }
}

// The word's twin is at the same table, and its arrow leads to the twin of this one's next word.
pub spec fn has_twin(one: Service, other: Service, there: Names, back: Names, word: Int) -> Bool {
  require there.of.size == one.board.size()
    and back.of.size == other.board.size()
    and one.board.has(word)

  twin = there.of[word]
  is_garbled(other, twin)
    and back.of[twin] == word
    and other.room.table_of[twin] == one.room.table_of[word]
    and other.board.sounds[twin] == there.of[one.board.sounds[word]]
    and is_marked(other, twin) == is_marked(one, word)
}

// The word is one of two that can't be swapped straight back.
pub spec fn is_marked(now: Service, word: Int) -> Bool {
  now.last_swap is some(last)
    and last.touches(word)
    and is_garbled(now, last.a)
    and is_garbled(now, last.b)
}

pub proof fn alike_are_worth_the_same(one: Service, other: Service, there: Names, back: Names) {
  require are_alike(one, other, there, back)
  claim worth(one) == worth(other)
  decreases (one.swaps_left, 1)

  // Each is worth at least as much as the other.
  best_swap_carries_over(one, other, there, back)
  best_swap_carries_over(other, one, back, there)
}

// It's enough to try each swap one way round.
pub proof fn best_either_way(now: Service, swap: Swap) {
  require is_best(now, swap)
  claim is_best(now, Swap { a: swap.b, b: swap.a })

  worth_either_way(now, swap)
}

pub proof fn worth_either_way(now: Service, swap: Swap) {
  require is_legal(now, swap)

  spec mirror = Swap { a: swap.b, b: swap.a }
  claim is_legal(now, mirror) and worth_of(now, mirror) == worth_of(now, swap)

  legal_either_way(now, swap)
  same = Names { of: range_list(0, now.board.size()) }
  alike_are_worth_the_same(outcome(now, swap), outcome(now, mirror), same, same)
}

proof fn best_swap_carries_over(one: Service, other: Service, there: Names, back: Names) {
  require are_alike(one, other, there, back)
  claim if any swap: Swap { is_legal(one, swap) } {
    worth(one) <= worth(other) and any swap: Swap { is_legal(other, swap) }
  }

  decreases (one.swaps_left, 0)

  best = all_legal(one).first_where(swap => worth_of(one, swap) == worth(one)) else return
  prove has_twin(one, other, there, back, best.a) and has_twin(one, other, there, back, best.b)
  twin = Swap { a: there.of[best.a], b: there.of[best.b] }
  twin_is_legal(one, other, there, back, best, twin)
  twins_stay_alike(one, other, there, back, best, twin)
  twins_stay_alike(other, one, back, there, twin, best)
  alike_are_worth_the_same(outcome(one, best), outcome(other, twin), there, back)
  prove worth_of(other, twin) == worth_of(one, best)
}

proof fn twin_is_legal(
  one: Service,
  other: Service,
  there: Names,
  back: Names,
  swap: Swap,
  twin: Swap,
) {
  require are_alike(one, other, there, back) and is_legal(one, swap)
  require twin.a == there.of[swap.a] and twin.b == there.of[swap.b]
  claim is_legal(other, twin)
  claim other.tips_for(twin) == one.tips_for(swap)

  prove has_twin(one, other, there, back, swap.a) and has_twin(one, other, there, back, swap.b)
  prove not is_straight_back(other, twin)

  tip_carries_over(other, one, back, there)
  if loop_of(one.board, swap.a).find(swap.b) is some(at) {
    loop_carries_over(one, other, there, back, swap.a, at)
  }
}

proof fn tip_carries_over(one: Service, other: Service, there: Names, back: Names) {
  require are_alike(one, other, there, back)
  claim if shows_a_tip(one) { shows_a_tip(other) }
}

// The twins of a loop's words are all in one loop.
proof fn loop_carries_over(
  one: Service,
  other: Service,
  there: Names,
  back: Names,
  start: Int,
  at: Int,
) {
  require renames(one, other, there, back) and is_garbled(one, start)
  require 0 <= at < loop_of(one.board, start).size

  spec word = loop_of(one.board, start)[at]
  claim is_garbled(one, word) and loop_of(other.board, there.of[start]).has(there.of[word])

  if at == 0 { return }
  loop_carries_over(one, other, there, back, start, at - 1)
}

proof fn twins_stay_alike(
  one: Service,
  other: Service,
  there: Names,
  back: Names,
  swap: Swap,
  twin: Swap,
) {
  require renames(one, other, there, back) and is_legal(one, swap) and is_legal(other, twin)
  require twin.a == there.of[swap.a] and twin.b == there.of[swap.b]
  claim renames(outcome(one, swap), outcome(other, twin), there, back)

  prove has_twin(one, other, there, back, swap.a) and has_twin(one, other, there, back, swap.b)
  prove has_twin(one, other, there, back, one.board.sounds[swap.a])
  prove has_twin(one, other, there, back, one.board.sounds[swap.b])
}
