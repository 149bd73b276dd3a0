import ./solver

test "every night can be won against perfect play" {
  set_time_limit(120s)
  margins = Night.all.map(night => solver.advise(night.evening().start)?.value else 0)
  expect margins == [4, 6, 1, 4, 6, 5, 2]
}

test "every night has a word for each place, and the same dishes each time" {
  for night in Night.all {
    expect night.evening().menu.words.size == night.evening().start.board.size()
    expect night.evening() == night.evening()
  }
}

expect Night.monday.next() == :tuesday and Night.sunday.next() is none
