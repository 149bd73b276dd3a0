// Which word has which opening sound, and the loops that the misplaced sounds make.
//
// Words are numbered from 0, and a sound has the number of the word that it belongs to. So
// `sounds[word]` is both the sound that a word has now, and the word that its arrow points to.
part proofs/board

pub type Board { pub readonly sounds: List<Int> }
  // Every opening sound appears exactly once: none is made up, none is repeated and none is lost.
  claim every word in 0..@sounds.size { 0 <= @sounds[word] < @sounds.size }
  claim has_no_repeats(@sounds)
  claim every sound in 0..@sounds.size { @sounds.has(sound) }

spec fn has_no_repeats(numbers: [Int]) -> Bool {
  every later in 0..numbers.size {
    every earlier in 0..later { numbers[earlier] != numbers[later] }
  }
}

// Returns a board on which every word has its own sound.
pub fn Board.new(size: Size) -> Board {
  claim result.size() == size

  Board { sounds: List.filled_by(size, word => word) }
}

pub fn Board.size(self) -> Int { @sounds.size }

pub fn Board.has(self, word: Int) -> Bool { 0 <= word < @sounds.size }

pub fn Board.is_restored(self, word: Int) -> Bool {
  require @has(word)
  claim never panics

  @sounds[word] == word
}

pub fn Board.swap(edit self, a: Int, b: Int) {
  require @has(a) and @has(b)
  claim @size() == old @size()
  claim @sounds[a] == old @sounds[b] and @sounds[b] == old @sounds[a]
  claim every word in 0..@size() { word == a or word == b or @sounds[word] == old @sounds[word] }

  // Every swap splits one loop or joins two.
  claim if a != b { splits_or_joins(old self, self, a, b) }

  @sounds.swap(a, b)
  proof trading_splits_or_joins(old self, self, a, b)
}

pub spec fn splits_or_joins(before: Board, after: Board, a: Int, b: Int) -> Bool {
  is_split(before, after, a, b) or is_split(after, before, a, b)
}

// On `whole`, a and b are in one loop. On `parts` they're in two, which have just that loop's words
// between them. Every other loop is the same on both boards.
pub spec fn is_split(whole: Board, parts: Board, a: Int, b: Int) -> Bool {
  opaque

  if not whole.has(a) or not whole.has(b) or parts.size() != whole.size() { return false }
  others_stay = every word in 0..whole.size() {
    loop_of(whole, a).has(word) or loop_of(parts, word) == loop_of(whole, word)
  }

  loop_of(whole, a).has(b)
    and not loop_of(parts, a).has(b)
    and is_permutation(loop_of(whole, a), loop_of(parts, a) + loop_of(parts, b))
    and others_stay
}

// Whether the arrows lead through these words, once each, and then back to the first.
pub spec fn is_loop(board: Board, words: [Int]) -> Bool {
  words.size > 0
    and has_no_repeats(words)
    and (every i in 0..words.size { board.has(words[i]) })
    and (every i in 1..words.size { board.sounds[words[i - 1]] == words[i] })
    and board.sounds[words[words.size - 1]] == words[0]
}

// The loop that starts at this word. Claims use this, since `loop_from` could run out of memory.
pub spec fn loop_of(board: Board, start: Int) -> [Int] {
  opaque

  require board.has(start)
  claim is_loop(board, result) and result[0] == start

  followed_home(board, [start])
}

// Follows the arrows from a word until they return to it. A restored word is a loop of one.
pub fn Board.loop_from(self, start: Int) -> List<Int> {
  require @has(start)
  claim is_loop(self, result) and result[0] == start
  claim result == loop_of(self, start)
  claim terminates
  claim never panics

  var words: List<Int> = [start]
  var last = start
  while @sounds[last] != start {
    // No word comes up twice, so the path can't outgrow the board.
    invariant has_no_repeats(words) and every word in words { @has(word) }
    invariant words.size > 0 and words[0] == start and words[words.size - 1] == last
    invariant every i in 1..words.size { @sounds[words[i - 1]] == words[i] }
    decreases @size() - words.size

    last = @sounds[last]
    proof pigeonhole_in_range(words + [last], word => word, 0, @size())
    words.push(last)
  }

  words
}

// No word is in two of these loops, so none of them is listed twice, even from another start.
pub spec fn share_no_word(loops: [List<Int>]) -> Bool {
  every later in 0..loops.size {
    every earlier in 0..later {
      every word in loops[earlier] { not loops[later].has(word) }
    }
  }
}

// Returns the loops of garbled words. Each starts at its lowest word, and they're in that order.
pub fn Board.loops(self) -> List<List<Int>> {
  claim every words in result { is_loop(self, words) and words.size >= 2 }
  claim share_no_word(result)
  claim every word in 0..@size() {
    @is_restored(word) or any words in result { words.has(word) }
  }

  var loops = List<List<Int>>()
  for start in 0..@size() {
    invariant every words in loops { is_loop(self, words) and words.size >= 2 }
    invariant share_no_word(loops)
    invariant every word in 0..start {
      @is_restored(word) or any words in loops { words.has(word) }
    }

    if @is_restored(start) or loops.any(words => words.has(start)) { continue }
    prove every words in loops {
      every word in words { not @loop_from(start).has(word) }
    } by {
      loops_dont_cross(self, @loop_from(start), words)
    }

    loops.push(@loop_from(start))
  }

  loops
}

// Whether the arrows lead from one of these words to the other.
pub fn Board.share_loop(self, a: Int, b: Int) -> Bool { @loop_from(a).has(b) }

// The board that `swap` would leave.
pub spec fn swapped(board: Board, a: Int, b: Int) -> Board {
  require board.has(a) and board.has(b)

  Board { sounds: board.sounds.swapped(a, b) }
}
