// A game is all of an evening's moments so far, which lets it be reviewed and taken back.
import ./service {
  Service, Swap, Waiter, are_open_loops, is_legal, is_newly_restored, keeps_restored_words,
  rewards_the_waiter,
}

// `moments[n]` is the service after n swaps.
pub type Game { pub readonly moments: List<Service> }
  claim @moments.size > 0
  // Each swap uses up one of the supply, so a game can't be longer than the supply was.
  claim every n in 0..@moments.size { @moments[n].swaps_left == @moments[0].swaps_left - n }
  claim @moments.size - 1 <= @moments[0].swaps_left
  claim every n in 0..@moments.size { @moments[n].board.size() == @moments[0].board.size() }
  claim every n in 1..@moments.size { keeps_restored_words(@moments[n - 1], @moments[n]) }
  claim every n in 1..@moments.size { rewards_the_waiter(@moments[n - 1], @moments[n]) }
  claim every n in 1..@moments.size { follows(@moments[n - 1], @moments[n]) }

// The later moment records a swap that was legal at the earlier one, and is just what that made.
pub spec fn follows(earlier: Service, later: Service) -> Bool {
  later.last_swap is some(swap) and is_legal(earlier, swap) and earlier.after(swap) == later
}

pub fn Game.new(start: Service) -> Game {
  claim result.moments == [start]

  Game { moments: [start] }
}

pub fn Game.swaps_made(self) -> Int { @moments.size - 1 }

pub fn Game.now(self) -> read Service { @moments[@moments.size - 1] }

// Returns false, and changes nothing, if the swap isn't allowed.
pub fn Game.play(edit self, swap: Swap) -> Bool {
  claim result == is_legal(old @moments[@moments.size - 1], swap)
  claim result or identical(self, old self)
  claim if result {
    @moments == old @moments + [@now()] and @now().last_swap == swap
  }

  next = @now().after(swap) else return false
  @moments.push(next)
  true
}

// Returns the latest moment at which one of these waiters made a swap.
pub fn Game.last_swap_by(self, waiters: [Waiter]) -> Int? {
  claim if result is some(n) { 0 <= n < @swaps_made() and waiters.has(@moments[n].turn) }
  claim every n in (result else -1) + 1..@swaps_made() { not waiters.has(@moments[n].turn) }

  @moments[..@swaps_made()].find_last_where(moment => waiters.has(moment.turn))
}

pub fn Game.rewind(edit self, moment: Int) {
  require 0 <= moment <= @swaps_made()
  claim @moments == (old @moments)[..moment + 1]

  @moments.truncate(moment + 1)
}

// One waiter's run of swaps, from the moment `start` to the moment `end`.
pub data Turn { start: Int, end: Int, open_loops: List<List<Int>>, tips: Int }

// One waiter made every swap between these moments, and hasn't gone on from there.
pub spec fn is_turn(game: Game, start: Int, end: Int) -> Bool {
  if not 0 <= start <= end < game.moments.size { return false }
  waiter = game.moments[start].turn
  is_one_waiter = every n in start..end { game.moments[n].turn == waiter }
  is_whole = game.moments[end].turn != waiter or end == game.moments.size - 1
  is_one_waiter and is_whole
}

pub spec fn restored_between(first: Service, last: Service) -> Int {
  range_list(0, first.board.size()).count(word => is_newly_restored(first, last, word))
}

// Whether all that a Turn says can be read off the game's boards.
pub spec fn matches_boards(game: Game, turn: Turn) -> Bool {
  if not is_turn(game, turn.start, turn.end) { return false }
  (first, last) = (game.moments[turn.start], game.moments[turn.end])
  are_open_loops(first, turn.open_loops) and turn.tips == restored_between(first, last)
}

pub fn Game.turn_from(self, start: Int) -> Turn {
  require 0 <= start <= @swaps_made()
  claim result.start == start and matches_boards(self, result)
  claim every end: Int {
    if is_turn(self, start, end) { end == result.end }
  }

  first = @moments[start]
  var end = start
  while end < @swaps_made() and @moments[end].turn == first.turn { end += 1 }

  var tips = 0
  for word in 0..first.board.size() {
    if @moments[end].board.is_restored(word) and not first.board.is_restored(word) { tips += 1 }
  }

  Turn { start, end, open_loops: first.open_loops(), tips }
}
