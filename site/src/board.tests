type Word = Int where 0 <= it < 9

fn shuffled(swaps: [(Word, Word)]) -> Board {
  var board = Board(9)
  for (a, b) in swaps { board.swap(a, b) }
  board
}

expect Board(4).loops().is_empty()

test "loops follow the arrows, and leave out the restored words" {
  board = shuffled([(0, 1), (3, 5), (3, 8)])
  expect board.sounds == [1, 0, 2, 8, 4, 3, 6, 7, 5]
  expect board.loops() == [[0, 1], [3, 8, 5]]
}

test "each garbled word is in exactly one loop" (swaps: List<(Word, Word)>) {
  board = shuffled(swaps)
  for word in 0..9 {
    expected = if board.sounds[word] == word { 0 } else { 1 }
    expect board.loops().count(words => words.has(word)) == expected
  }
}

test "every swap splits one loop or joins two" (swaps: List<(Word, Word)>, a: Word, b: Word) {
  if a == b { return }
  before = shuffled(swaps)
  after = shuffled(swaps + [(a, b)])
  (together, apart) = if before.share_loop(a, b) { (before, after) } else { (after, before) }
  expect together.share_loop(a, b) and not apart.share_loop(a, b)
  expect together.loop_from(a).sorted() == (apart.loop_from(a) + apart.loop_from(b)).sorted()
}
