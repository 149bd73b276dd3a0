// Lemmas about loops.
part of board

// Extends a path along the arrows until it closes.
spec fn followed_home(board: Board, path: [Int]) -> [Int] {
  require path.size > 0 and has_no_repeats(path)
  require every i in 0..path.size { board.has(path[i]) }
  require every i in 1..path.size { board.sounds[path[i - 1]] == path[i] }
  claim is_loop(board, result) and result[0] == path[0]
  decreases board.size() - path.size

  proof pigeonhole_in_range(path, word => word, 0, board.size())

  next = board.sounds[path[path.size - 1]]
  if next == path[0] { return path }
  prove not path.has(next)
  proof pigeonhole_in_range(path + [next], word => word, 0, board.size())
  followed_home(board, path + [next])
}

// Two loops that have a word in common have the same words.
pub proof fn loops_dont_cross(board: Board, one: [Int], other: [Int]) {
  require is_loop(board, one) and is_loop(board, other)
  claim if any word in one { other.has(word) } {
    every word in one { other.has(word) }
  }

  shared = one.find_where(word => other.has(word)) else return
  stays_in_loop(board, one, other, shared)

  // That leads round to the first word, and so on to the rest.
  stays_in_loop(board, one, other, 0)
}

// Once one loop has met another, it follows it from there on.
proof fn stays_in_loop(board: Board, one: [Int], other: [Int], from: Int) {
  require is_loop(board, one) and is_loop(board, other)
  require 0 <= from < one.size and other.has(one[from])
  claim every i in from..one.size { other.has(one[i]) }

  if from + 1 < one.size { stays_in_loop(board, one, other, from + 1) }
}

pub proof fn same_length_from_any_word(board: Board, words: [Int], start: Int) {
  require is_loop(board, words) and words.has(start)
  claim loop_of(board, start).size == words.size

  found = loop_of(board, start)
  loops_dont_cross(board, words, found)
  loops_dont_cross(board, found, words)
  pigeonhole(words, word => word, found)
  pigeonhole(found, word => word, words)
}

// The arrows make just one loop from a given word.
proof fn loop_is_unique(board: Board, words: [Int]) {
  require is_loop(board, words)
  claim loop_of(board, words[0]) == words

  found = loop_of(board, words[0])
  walk_in_step(board, words, found, min(words.size, found.size))
}

proof fn walk_in_step(board: Board, one: [Int], other: [Int], count: Int) {
  require is_loop(board, one) and is_loop(board, other) and one[0] == other[0]
  require 1 <= count <= one.size and count <= other.size
  claim every i in 0..count { one[i] == other[i] }

  if count > 1 { walk_in_step(board, one, other, count - 1) }
}

// The two boards differ only in that a and b have traded sounds.
spec fn are_traded(one: Board, other: Board, a: Int, b: Int) -> Bool {
  one.has(a)
    and one.has(b)
    and other.size() == one.size()
    and other.sounds[a] == one.sounds[b]
    and other.sounds[b] == one.sounds[a]
    and (every word in 0..one.size() {
      word == a or word == b or other.sounds[word] == one.sounds[word]
    })
}

// A split is a join that's run backward, so both cases come down to `trading_joins`.
proof fn trading_splits_or_joins(before: Board, after: Board, a: Int, b: Int) {
  require are_traded(before, after, a, b)
  claim if a != b { splits_or_joins(before, after, a, b) }

  if a == b { return }
  if loop_of(before, a).has(b) {
    trading_separates(before, after, a, b)
    trading_joins(after, before, a, b)
  } else {
    // The words were in two loops, which are now one.
    trading_joins(before, after, a, b)
  }
}

// The new loop through a skips all the way to the word after b.
proof fn trading_separates(whole: Board, parts: Board, a: Int, b: Int) {
  require are_traded(whole, parts, a, b) and a != b and loop_of(whole, a).has(b)
  claim not loop_of(parts, a).has(b)

  words = loop_of(whole, a)
  at = words.find(b) else return
  shortcut = [a] + words[at + 1..]
  loop_is_unique(parts, shortcut)
}

proof fn trading_joins(parts: Board, whole: Board, a: Int, b: Int) {
  require are_traded(parts, whole, a, b) and not loop_of(parts, a).has(b)
  claim is_split(whole, parts, a, b)

  (first, second) = (loop_of(parts, a), loop_of(parts, b))
  loops_dont_cross(parts, second, first)
  joined_is_loop(parts, whole, first, second)
  loop_is_unique(whole, joined(first, second))
  prove every word in 0..whole.size() {
    if not loop_of(whole, a).has(word) { loop_of(parts, word) == loop_of(whole, word) }
  } by {
    other_loop_stays(whole, parts, a, b, word)
  }
}

// From the start of each loop, the arrows now lead on around the other.
spec fn joined(first: [Int], second: [Int]) -> [Int] {
  require first.size > 0 and second.size > 0

  first[..1] + second[1..] + second[..1] + first[1..]
}

proof fn joined_is_loop(parts: Board, whole: Board, first: [Int], second: [Int]) {
  require is_loop(parts, first) and is_loop(parts, second)
  require every word in second { not first.has(word) }
  require are_traded(parts, whole, first[0], second[0])
  claim is_permutation(joined(first, second), first + second)
  claim is_loop(whole, joined(first, second))
}

proof fn other_loop_stays(whole: Board, parts: Board, a: Int, b: Int, word: Int) {
  require are_traded(whole, parts, a, b) and whole.has(word)
  require loop_of(whole, a).has(b) and not loop_of(whole, a).has(word)
  claim loop_of(parts, word) == loop_of(whole, word)

  loops_dont_cross(whole, loop_of(whole, word), loop_of(whole, a))
  loop_is_unique(parts, loop_of(whole, word))
}
