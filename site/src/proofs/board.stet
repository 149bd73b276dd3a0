// Lemmas about loops.
part of board

// Two loops that have a word in common have the same words.
proof fn loops_dont_cross(board: Board, one: [Int], other: [Int]) {
  require is_loop(board, one) and is_loop(board, other)
  claim if any word in one { other.has(word) } {
    every word in one { other.has(word) }
  }

  shared = one.find_where(word => other.has(word)) else return
  stays_in_loop(board, one, other, shared)
  arrows_stay_in_loop(board, other)
  stays_in_loop(board, one, other, 0)
}

proof fn arrows_stay_in_loop(board: Board, words: [Int]) {
  require is_loop(board, words)
  claim every word in words { words.has(board.sounds[word]) }

  prove every i in 0..words.size - 1 { board.sounds[words[i]] == words[i + 1] }
}

// Once one loop has met another, it follows it from there on.
proof fn stays_in_loop(board: Board, one: [Int], other: [Int], from: Int) {
  require is_loop(board, one) and is_loop(board, other)
  require 0 <= from < one.size and other.has(one[from])
  claim every i in from..one.size { other.has(one[i]) }

  arrows_stay_in_loop(board, other)
  if from + 1 < one.size { stays_in_loop(board, one, other, from + 1) }
}
