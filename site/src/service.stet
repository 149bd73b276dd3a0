// The rules of the game. A Service is one moment of an evening, and only a legal swap changes it.
import ./board {
  Board, is_loop, loop_of, loops_dont_cross, share_no_word, splits_or_joins, swapped,
}
import ./room { Room, are_adjacent }

pub type Waiter = you | rival

pub fn Waiter.other(self) -> Waiter {
  if self == :you { :rival } else { :you }
}

// The two words that trade their opening sounds.
pub data Swap { a: Int, b: Int }

pub fn Swap.touches(self, word: Int) -> Bool { word == @a or word == @b }

pub type SwapRefusal =
  | no_swaps_left
  | no_such_word
  | restored_word
  | not_neighbors
  | straight_back
  | join_with_tip_showing

pub type Service {
  pub readonly room: Room,
  pub readonly board: Board,
  pub readonly swaps_left: Size,
  pub readonly turn: Waiter,
  pub readonly last_swap: Swap?,
  // This has the waiter who restored each word, and so holds its tip.
  pub readonly served_by: List<Waiter?>,
}
  claim @served_by.size == @board.size() and @room.table_of.size == @board.size()
  // There's a tip for each restored word, and for no other.
  claim every word in 0..@served_by.size {
    (@served_by[word] is not none) == @board.is_restored(word)
  }
  // Undoing the last swap would earn nothing, so forbidding that never costs anyone a tip.
  claim if @last_swap is some(last) {
    @board.has(last.a)
      and @board.has(last.b)
      and @board.sounds[last.a] != last.b
      and @board.sounds[last.b] != last.a
  }

// Returns none unless the board fits the room and every word on it is garbled.
pub fn Service.open(room: Room, board: Board, swaps: Size) -> Service? {
  spec is_all_garbled = every word in 0..board.size() { board.sounds[word] != word }
  claim (result is not none) == (room.table_of.size == board.size() and is_all_garbled)
  claim if result is some(opened) {
    (opened.room, opened.board, opened.swaps_left) == (room, board, swaps)
      and opened.turn == :you
      and opened.last_swap is none
  }

  claim if result is some(opened) {
    every word in 0..opened.board.size() { not opened.board.is_restored(word) }
  }

  claim if result is some(opened) { opened.tips(:you) == 0 and opened.tips(:rival) == 0 }

  if room.table_of.size != board.size() { return none }
  for word in 0..board.size() {
    if board.is_restored(word) { return none }
  }

  served_by: List<Waiter?> = List.filled(board.size(), none)
  Service { room, board, swaps_left: swaps, turn: :you, last_swap: none, served_by }
}

pub fn Service.tips(self, waiter: Waiter) -> Int { @served_by.count(server => server == waiter) }

pub fn Service.lead(self, waiter: Waiter) -> Int { @tips(waiter) - @tips(waiter.other()) }

pub fn Service.leader(self) -> Waiter? {
  claim (result == :you) == (@tips(:you) > @tips(:rival))
  claim (result == :rival) == (@tips(:rival) > @tips(:you))

  Waiter.all.first_where(waiter => @lead(waiter) > 0)
}

pub fn Service.is_served(self, table: Int) -> Bool {
  @room.words_at(table).all(word => @board.is_restored(word))
}

// Returns how many words this swap would restore.
pub fn Service.tips_for(self, swap: Swap) -> Int {
  require @board.has(swap.a) and @board.has(swap.b)
  claim never panics

  Int(@board.sounds[swap.a] == swap.b) + Int(@board.sounds[swap.b] == swap.a)
}

// Whether the sound that this word has could be carried home in one swap.
pub fn Service.offers_tip(self, word: Int) -> Bool {
  require @board.has(word)
  claim never panics

  @room.are_in_reach(word, @board.sounds[word])
}

pub fn Service.has_tip_showing(self) -> Bool {
  claim result == any word in 0..@board.size() { @offers_tip(word) }
  claim result == shows_a_tip(self)

  for word in 0..@board.size() {
    if @offers_tip(word) { return true }
  }

  false
}

// A loop is open if a tip is showing on it, and shut if it isn't.
pub fn Service.is_open(self, words: [Int]) -> Bool {
  require words.all(word => @board.has(word))
  claim result == any word in words { @offers_tip(word) }
  claim never panics

  words.any(word => @offers_tip(word))
}

pub fn Service.open_loops(self) -> List<List<Int>> {
  claim are_open_loops(self, result)

  @board.loops().filter(words => @is_open(words))
}

// Each of these is an open loop on the board, none is there twice, and no tip is showing anywhere
// else.
pub spec fn are_open_loops(now: Service, loops: [List<Int>]) -> Bool {
  are_real = every words in loops { is_loop(now.board, words) }
  are_open = every words in loops {
    any word in words { now.board.has(word) and now.offers_tip(word) }
  }

  are_all = every word in 0..now.board.size() {
    not now.offers_tip(word) or any words in loops { words.has(word) }
  }

  are_real and are_open and are_all and share_no_word(loops)
}

// The rules, as README.md gives them.
pub spec fn is_legal(now: Service, swap: Swap) -> Bool {
  brief_allows(now, swap) and not is_straight_back(now, swap) and not joins_past_a_tip(now, swap)
}

// While the supply lasts, a swap is between two garbled words at neighboring tables.
pub spec fn brief_allows(now: Service, swap: Swap) -> Bool {
  now.swaps_left > 0
    and is_garbled(now, swap.a)
    and is_garbled(now, swap.b)
    and sit_near(now, swap.a, swap.b)
}

// The first house rule forbids this.
pub spec fn is_straight_back(now: Service, swap: Swap) -> Bool {
  now.last_swap == swap or now.last_swap == Swap { a: swap.b, b: swap.a }
}

// The second house rule forbids this.
pub spec fn joins_past_a_tip(now: Service, swap: Swap) -> Bool {
  now.board.has(swap.a) and not loop_of(now.board, swap.a).has(swap.b) and shows_a_tip(now)
}

// Some sound is at a table that neighbors its own word's.
pub spec fn shows_a_tip(now: Service) -> Bool {
  any word in 0..now.board.size() { sit_near(now, word, now.board.sounds[word]) }
}

pub spec fn is_garbled(now: Service, word: Int) -> Bool {
  0 <= word < now.board.sounds.size and now.board.sounds[word] != word
}

pub spec fn sit_near(now: Service, a: Int, b: Int) -> Bool {
  require now.board.has(a) and now.board.has(b)

  are_adjacent(now.room.columns, now.room.table_of[a], now.room.table_of[b])
}

// The reason that's given for a refusal is true.
spec fn is_true_reason(now: Service, swap: Swap, refusal: SwapRefusal) -> Bool {
  Swap { a, b } = swap
  are_words = now.board.has(a) and now.board.has(b)
  match refusal {
    :no_swaps_left => now.swaps_left == 0
    :no_such_word => not are_words
    :restored_word => are_words and not (is_garbled(now, a) and is_garbled(now, b))
    :not_neighbors => are_words and not sit_near(now, a, b)
    :straight_back => brief_allows(now, swap) and is_straight_back(now, swap)
    :join_with_tip_showing => brief_allows(now, swap) and joins_past_a_tip(now, swap)
  }
}

// Says why a swap isn't allowed, or returns none if it is.
pub fn Service.refusal(self, swap: Swap) -> SwapRefusal? {
  claim (result is none) == is_legal(self, swap)
  claim if result is some(refusal) { is_true_reason(self, swap, refusal) }

  Swap { a, b } = swap
  if @swaps_left == 0 { return :no_swaps_left }
  if not @board.has(a) or not @board.has(b) { return :no_such_word }
  if @board.is_restored(a) or @board.is_restored(b) { return :restored_word }
  if not @room.are_in_reach(a, b) { return :not_neighbors }

  // Without these two house rules, whoever is ahead could stall until the swaps ran out.
  if @last_swap is some(last) and last.touches(a) and last.touches(b) { return :straight_back }
  if not @board.share_loop(a, b) and @has_tip_showing() { return :join_with_tip_showing }
  none
}

// What a legal swap leads to. Claims about play that's still to come use this, since `after` could
// run out of memory.
pub spec fn outcome(now: Service, swap: Swap) -> Service {
  opaque

  require is_legal(now, swap)
  claim trades_neighbors_sounds(now, swap, result)
  claim result.swaps_left == now.swaps_left - 1 and result.last_swap == swap
  claim tips_left(result) == tips_left(now) - now.tips_for(swap)

  board = swapped(now.board, swap.a, swap.b)
  var served_by = now.served_by
  if board.is_restored(swap.a) { served_by = served_by.with_item_at(swap.a, now.turn) }
  if board.is_restored(swap.b) { served_by = served_by.with_item_at(swap.b, now.turn) }
  turn = if now.tips_for(swap) > 0 { now.turn } else { now.turn.other() }
  Service { ..now, board, swaps_left: now.swaps_left - 1, turn, last_swap: swap, served_by }
}

pub spec fn tips_left(now: Service) -> Int { now.served_by.count(server => server is none) }

// Returns the service after a swap, or none if the swap isn't allowed.
pub fn Service.after(self, swap: Swap) -> Service? {
  claim (result is none) == (@refusal(swap) is not none)
  claim (result is not none) == is_legal(self, swap)
  claim if result is some(next) { next == outcome(self, swap) }
  claim if result is some(next) { keeps_restored_words(self, next) }
  claim if result is some(next) { rewards_the_waiter(self, next) }
  claim if result is some(next) { scores_the_swap(self, swap, next) }
  claim if result is some(next) { splits_or_joins(@board, next.board, swap.a, swap.b) }

  if @refusal(swap) is not none { return none }
  var board = @board, served_by = @served_by
  board.swap(swap.a, swap.b)
  if board.is_restored(swap.a) { served_by[swap.a] = @turn }
  if board.is_restored(swap.b) { served_by[swap.b] = @turn }
  turn = if @tips_for(swap) > 0 { @turn } else { @turn.other() }
  Service { room: @room, board, swaps_left: @swaps_left - 1, turn, last_swap: swap, served_by }
}

// Lists each legal swap once, with its lower word first.
pub fn Service.legal_swaps(self) -> List<Swap> {
  claim every swap: Swap {
    result.has(swap) == (swap.a < swap.b and is_legal(self, swap))
  }

  var swaps = List<Swap>()
  for a in 0..@board.size() {
    for b in a + 1..@board.size() {
      invariant every swap: Swap {
        is_done = swap.a < a or (swap.a == a and swap.b < b)
        swaps.has(swap) == (is_done and swap.a < swap.b and is_legal(self, swap))
      }

      if @refusal(Swap { a, b }) is none { swaps.push(Swap { a, b }) }
    }
  }

  swaps
}

// Service ends when the swaps run out, or when no garbled word has a neighbor to swap with.
pub fn Service.is_over(self) -> Bool {
  claim if @swaps_left == 0 { result }
  claim result == every swap: Swap { not is_legal(self, swap) }

  // It never ends with a tip showing that there's a swap left to take.
  claim if @swaps_left > 0 and shows_a_tip(self) { not result }

  prove every swap: Swap {
    is_legal(self, swap) == is_legal(self, Swap { a: swap.b, b: swap.a })
  } by {
    legal_either_way(self, swap)
  }

  @legal_swaps().is_empty()
}

// It doesn't matter which of the two words is picked first.
pub proof fn legal_either_way(now: Service, swap: Swap) {
  claim is_legal(now, swap) == is_legal(now, Swap { a: swap.b, b: swap.a })

  if not brief_allows(now, swap) { return }
  loops_dont_cross(now.board, loop_of(now.board, swap.a), loop_of(now.board, swap.b))
  loops_dont_cross(now.board, loop_of(now.board, swap.b), loop_of(now.board, swap.a))
}

// Neither house rule ever keeps a waiter from a tip that's showing.
pub proof fn tip_can_be_taken(now: Service, word: Int) {
  require now.board.has(word)

  spec home = now.board.sounds[word]
  claim if now.swaps_left > 0 and sit_near(now, word, home) {
    is_legal(now, Swap { a: word, b: home })
  }
}

// Returns the length of the shortest loop that a legal swap would open, if any would.
pub fn Service.shortest_opening(self) -> Int? {
  require not @has_tip_showing()
  claim if result is some(shortest) { can_open(self, shortest) }
  claim every length: Int {
    if length <= (result else length) { opens_none_shorter(self, length) }
  }

  var lengths = List<Int>()
  swaps = @legal_swaps()
  for at, swap in swaps {
    invariant every tried in swaps[..at] {
      if @after(tried) is some(next) {
        every words in next.open_loops() { lengths.has(words.size) }
      }
    }

    next = @after(swap) else panic("a legal swap was refused")
    lengths += next.open_loops().map(words => words.size)
  }

  prove every swap: Swap {
    if @after(swap) is some(next) {
      every words in next.open_loops() { lengths.has(words.size) }
    }
  } by {
    either_way_round(self, swap)
    legal_either_way(self, swap)

    // This step keeps the search short.
    prove swaps.has(swap) or swaps.has(Swap { a: swap.b, b: swap.a })
    cases swap.a < swap.b
  }

  lengths.min()
}

// legal_swaps has each swap one way round, and the other way opens the same loops.
proof fn either_way_round(now: Service, swap: Swap) {
  require not now.has_tip_showing()
  claim if now.after(swap) is some(next) {
    now.after(Swap { a: swap.b, b: swap.a }) is some(mirror)
      and mirror.open_loops() == next.open_loops()
  }
}

// Some legal swap would leave an open loop of just this length.
pub spec fn can_open(now: Service, length: Int) -> Bool {
  any swap: Swap {
    now.after(swap) is some(next) and any words in next.open_loops() { words.size == length }
  }
}

// No legal swap would leave an open loop that's shorter than this.
pub spec fn opens_none_shorter(now: Service, length: Int) -> Bool {
  every swap: Swap {
    if now.after(swap) is some(next) {
      every words in next.open_loops() { words.size >= length }
    }
  }
}

// Two words at neighboring tables trade sounds, and no other sound moves.
spec fn trades_neighbors_sounds(before: Service, swap: Swap, after: Service) -> Bool {
  (was, now) = (before.board.sounds, after.board.sounds)
  before.room.are_in_reach(swap.a, swap.b)
    and after.room == before.room
    and now.size == was.size
    and now[swap.a] == was[swap.b]
    and now[swap.b] == was[swap.a]
    and (every word in 0..was.size { swap.touches(word) or now[word] == was[word] })
}

// A restored word stays restored, and its tip stays with the waiter who earned it.
pub spec fn keeps_restored_words(before: Service, after: Service) -> Bool {
  every word in 0..before.board.size() {
    if before.board.is_restored(word) {
      after.board.is_restored(word) and after.served_by[word] == before.served_by[word]
    }
  }
}

// The waiter gets the tip for each word that was restored, and moves again just if there was one.
pub spec fn rewards_the_waiter(before: Service, after: Service) -> Bool {
  gets_each_tip = every word in 0..before.board.size() {
    if is_newly_restored(before, after, word) { after.served_by[word] == before.turn }
  }

  restored_any = any word in 0..before.board.size() { is_newly_restored(before, after, word) }
  gets_each_tip and (after.turn == before.turn) == restored_any
}

// The waiter's score goes up by one for each word that's restored, just as `tips_for` foretold.
spec fn scores_the_swap(before: Service, swap: Swap, after: Service) -> Bool {
  restored = Int(after.board.sounds[swap.a] == swap.a) + Int(after.board.sounds[swap.b] == swap.b)
  before.tips_for(swap) == restored and every waiter: Waiter {
    after.tips(waiter) == before.tips(waiter) + if waiter == before.turn { restored } else { 0 }
  }
}

pub spec fn is_newly_restored(before: Service, after: Service, word: Int) -> Bool {
  after.board.is_restored(word) and not before.board.is_restored(word)
}
