// Perfect play, by searching to the end of the service.
//
// A position's value is how many more tips the waiter whose turn it is will earn from here on than
// the other will, if both play their best.
import ./perfect_play { is_best, most_to_gain, worth, worth_of }
import ./renaming { best_either_way }
import ./room { Room }
import ./service { Service, Swap, is_legal }
import ./shapes { has_few_tables, has_shape, same_shape_same_worth, shape }

pub data Advice { swap: Swap, value: Int }

// What the search has learned so far about a position's value.
data Bounds { low: Int, high: Int }

type Solver { room: ProofOnly<Room>, known: Map<Text, Bounds> = Map() }
  claim every key, bounds in @known { is_true_of_shape(@room, key, bounds) }

// The bounds hold for every position in the room that has this shape.
spec fn is_true_of_shape(room: Room, key: Str, bounds: Bounds) -> Bool {
  every now: Service {
    if now.room == room and has_shape(now, key) { bounds.low <= worth(now) <= bounds.high }
  }
}

// Returns a best swap, or none if the service is over. If taking a tip is as good as passing it
// up, this takes it, so every sacrifice that it makes is one that it needed.
pub fn advise(now: Service) -> Advice? {
  require has_few_tables(now)
  claim (result is none) == every swap: Swap { not is_legal(now, swap) }
  claim if result is some(advice) { advice.value == worth(now) }
  claim if result is some(advice) { is_best(now, advice.swap) }
  claim if result is some(advice) {
    every swap: Swap {
      if is_best(now, swap) { now.tips_for(swap) <= now.tips_for(advice.swap) }
    }
  }

  var solver = Solver { room: proof_only(now.room) }
  value = solver.value(now)
  swaps = candidates(now)
  for at, swap in swaps {
    invariant every tried in swaps[..at] { not is_best(now, tried) }

    if solver.swap_secures(now, swap, value) { return Advice { swap, value } }
  }

  none
}

fn Solver.value(edit self, now: Service) -> Int {
  proved require now.room == @room and has_few_tables(now)
  claim result == worth(now) and @room == old @room

  var low = -most_tips(now), high = most_tips(now)
  while low < high {
    invariant low <= worth(now) <= high

    middle = (low + high + 1).floor_div(2)
    if @secures(now, middle) { low = middle } else { high = middle - 1 }
  }

  low
}

// Whether the position's value is at least `target`.
fn Solver.secures(edit self, now: Service, target: Int) -> Bool {
  proved require now.room == @room and has_few_tables(now)
  claim result == (worth(now) >= target) and @room == old @room

  most = most_tips(now)
  if target > most or target <= -most { return target <= -most }

  key = shape(now)
  prove every other: Service {
    if other.room == now.room and has_shape(other, key) { worth(other) == worth(now) }
  } by {
    same_shape_same_worth(now, other, key)
  }

  bounds = @known.get(key) else Bounds { low: -most, high: most }
  Bounds { low, high } = bounds
  if target > high or target <= low { return target <= low }

  swaps = candidates(now)
  if swaps.is_empty() { return target <= 0 }
  for at, swap in swaps {
    invariant every tried in swaps[..at] { worth_of(now, tried) < target }

    if @swap_secures(now, swap, target) {
      @known[key] = Bounds { low: target, high }
      return true
    }
  }

  @known[key] = Bounds { low, high: target - 1 }
  false
}

fn Solver.swap_secures(edit self, now: Service, swap: Swap, target: Int) -> Bool {
  proved require now.room == @room and has_few_tables(now) and is_legal(now, swap)
  claim result == (worth_of(now, swap) >= target) and @room == old @room

  next = now.after(swap) else panic("the search tried an illegal swap")
  if next.turn == now.turn {
    @secures(next, target - now.tips_for(swap))
  } else {
    not @secures(next, 1 - target)
  }
}

fn most_tips(now: Service) -> Int {
  claim result == most_to_gain(now)

  min(now.served_by.count(server => server is none), 2 * now.swaps_left)
}

// Lists the legal swaps with the likeliest first: those that earn tips, and then those that give
// away the fewest words.
fn candidates(now: Service) -> List<Swap> {
  claim every swap in result { is_legal(now, swap) }
  claim every best: Swap {
    if is_best(now, best) {
      any swap in result {
        is_best(now, swap) and now.tips_for(swap) == now.tips_for(best)
      }
    }
  }

  claim every later in 0..result.size {
    every earlier in 0..later { now.tips_for(result[earlier]) >= now.tips_for(result[later]) }
  }

  var loop_size = List.filled(now.board.size(), 0)
  for words in now.board.loops() {
    for word in words { loop_size[word] = words.size }
  }

  prove every swap: Swap {
    if is_best(now, swap) { is_best(now, Swap { a: swap.b, b: swap.a }) }
  } by {
    best_either_way(now, swap)
  }

  now.legal_swaps().sorted_by(swap => (-now.tips_for(swap), loop_size[swap.a] + loop_size[swap.b]))
}
