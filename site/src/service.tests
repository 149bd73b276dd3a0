import ./helpers { Deal, played, quiet_room, wandered }

// The front tables have words 0 1 and 2 3, and those behind them have 4 5 6 and 7 8.
fn four_tables(swaps: Int = 12) -> Service { quiet_room(2, [2, 2, 3, 2], swaps) }

test "a service can't open with a word already right, or with the wrong number of words" {
  expect Service.open(Room(2, [2, 2]), Board(4), 5) is none
  expect Service.open(Room(2, [2, 2]), four_tables().board, 5) is none
}

test "only words at neighboring tables can be swapped" {
  start = four_tables()
  expect start.refusal(Swap { a: 0, b: 2 }) is none
  expect start.refusal(Swap { a: 0, b: 6 }) is none
  expect start.refusal(Swap { a: 0, b: each(0, 1, 7) }) == :not_neighbors
  expect start.refusal(Swap { a: 0, b: each(-1, 9) }) == :no_such_word
  expect start.legal_swaps().size == 4 + 6 + 4 + 6
}

test "the end of one row isn't next to the start of the next" {
  room = Room(3, [2, 2, 2, 2, 2, 2])
  expect [0, 1, 2, 3, 4, 5].filter(table => room.are_neighbors(2, table)) == [1, 5]
  expect [0, 1, 2, 3, 4, 5].filter(table => room.are_neighbors(4, table)) == [1, 3, 5]
}

test "a swap that restores nothing passes the turn" {
  joined = played(four_tables(), [(1, 3)])
  expect joined.board.loops() == [[0, 1, 2, 3], [4, 5, 6], [7, 8]]
  expect (joined.turn, joined.tips(:you), joined.swaps_left) == (:rival, 0, 11)
}

test "each restored word earns a tip, and a loop's last correction earns two" {
  first = played(four_tables(), [(1, 3), (1, 2)])
  expect (first.turn, first.tips(:rival), first.tips(:you)) == (:rival, 1, 0)
  expect first.refusal(Swap { a: 0, b: 2 }) == :restored_word
  last = played(first, [(0, 3), (1, 3)])
  expect (last.turn, last.tips(:rival)) == (:rival, 4)
  expect played(last, [(4, 7)]).turn == :you
}

test "finishing one table too soon shuts the rest of the loop at the other" {
  shut = played(four_tables(), [(1, 3), (1, 2), (1, 3)])
  expect shut.board.loops() == [[0, 1], [4, 5, 6], [7, 8]]
  expect shut.tips(:rival) == 2 and not shut.has_tip_showing()
}

test "a swap can't be made straight back, and loops can't be joined while a tip is showing" {
  joined = played(four_tables(), [(1, 3)])
  expect joined.refusal(Swap { a: 3, b: 1 }) == :straight_back
  expect joined.refusal(Swap { a: 4, b: 7 }) == :join_with_tip_showing
  expect joined.legal_swaps().map(swap => (swap.a, swap.b)) == [(0, 2), (0, 3), (1, 2)]
}

test "service ends when the swaps run out" {
  expect not played(four_tables(swaps: 2), [(1, 3)]).is_over()
  expect played(four_tables(swaps: 2), [(1, 3), (1, 2)]).is_over()
}

test "service ends when a garbled table has no neighbor left" {
  stranded = played(quiet_room(3, [2, 2, 2], 9), [(1, 3), (1, 2), (0, 3), (1, 3)])
  expect stranded.is_over() and stranded.board.loops() == [[4, 5]]
}

test "a tip that's showing can always be taken while swaps last" (picks: List<u8>) {
  now = wandered(four_tables(swaps: 30), picks)
  for word in 0..9 {
    if now.offers_tip(word) and now.swaps_left > 0 {
      expect now.refusal(Swap { a: word, b: now.board.sounds[word] }) is none
    }
  }
}

// This rests on how the kitchen shuffles: no loop of its making goes beyond two neighbors.
test "the house rules never end an evening while two garbled words are neighbors" (
  deal: Deal,
  picks: [u8; 23],
) {
  end = wandered(deal.evening().start, picks)
  expect end.is_over()
  if end.swaps_left == 0 { return }
  garbled = end.board.loops().flat_map(words => words)
  expect not garbled.any(a => garbled.any(b => end.room.are_in_reach(a, b)))
}
