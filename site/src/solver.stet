// Perfect play, by searching to the end of the service.
//
// A position's value is how many more tips the waiter whose turn it is will earn from here on than
// the other will, if both play their best.
import ./service { Service, Swap }
import ./shapes { shape }

pub data Advice { swap: Swap, value: Int }

// What the search has learned so far about a position's value.
data Bounds { low: Int, high: Int }

type Solver { known: Map<Text, Bounds> = Map() }

// Returns a best swap, or none if the service is over. If taking a tip is as good as passing it
// up, this takes it, so every sacrifice that it makes is one that it needed.
pub fn advise(now: Service) -> Advice? {
  var solver = Solver {}
  value = solver.value(now)
  for swap in candidates(now) {
    if solver.swap_secures(now, swap, value) { return Advice { swap, value } }
  }

  none
}

fn Solver.value(edit self, now: Service) -> Int {
  var low = -most_tips(now), high = most_tips(now)
  while low < high {
    middle = (low + high + 1).floor_div(2)
    if @secures(now, middle) { low = middle } else { high = middle - 1 }
  }

  low
}

// Whether the position's value is at least `target`.
fn Solver.secures(edit self, now: Service, target: Int) -> Bool {
  most = most_tips(now)
  if target > most or target <= -most { return target <= -most }

  key = shape(now)
  bounds = @known.get(key) else Bounds { low: -most, high: most }
  Bounds { low, high } = bounds
  if target > high or target <= low { return target <= low }

  swaps = candidates(now)
  if swaps.is_empty() { return target <= 0 }
  for swap in swaps {
    if @swap_secures(now, swap, target) {
      @known[key] = Bounds { low: target, high }
      return true
    }
  }

  @known[key] = Bounds { low, high: target - 1 }
  false
}

fn Solver.swap_secures(edit self, now: Service, swap: Swap, target: Int) -> Bool {
  next = now.after(swap) else panic("the search tried an illegal swap")
  if next.turn == now.turn {
    @secures(next, target - now.tips_for(swap))
  } else {
    not @secures(next, 1 - target)
  }
}

fn most_tips(now: Service) -> Int {
  min(now.served_by.count(server => server is none), 2 * now.swaps_left)
}

// Lists the legal swaps with the likeliest first: those that earn tips, and then those that give
// away the fewest words.
fn candidates(now: Service) -> List<Swap> {
  var loop_size = List.filled(now.board.size(), 0)
  for words in now.board.loops() {
    for word in words { loop_size[word] = words.size }
  }

  now.legal_swaps().sorted_by(swap => (-now.tips_for(swap), loop_size[swap.a] + loop_size[swap.b]))
}
