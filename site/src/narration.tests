import ./helpers { Deal, played, quiet_room, wandered }
import ./week { Night }

// The tables have words 0 1, then 2 3 4, and then 5 6.
fn effect_of(swaps: [(Int, Int)]) -> Text {
  start = quiet_room(3, [2, 3, 2], 9)
  (a, b) = swaps[swaps.size - 1]
  effect(played(start, swaps[..swaps.size - 1]), Swap { a, b }, played(start, swaps))
}

expect effect_of([(1, 4)]) == "Joins loops of 2 and 3 into one of 5"
expect effect_of([(1, 4), (0, 2)]) == "Splits a loop of 5 into 3 and 2"
expect effect_of([(1, 4), (0, 4)]) == "Splits a word off a loop of 5"
expect effect_of([(1, 4), (0, 4), (1, 4)]) == "Splits a word off a loop of 4, and shuts the rest"
expect effect_of([(1, 4), (0, 2), (1, 2)]) == "Finishes a loop"

test "a word whose neighbors have all been served says so" {
  now = played(quiet_room(3, [2, 2, 2], 9), [(1, 3), (1, 2), (1, 3)])
  expect (why_stuck(now, 0) else "").starts_with("That table's neighbors have all been served")
}

test "a hint's outlook is that of the waiter whose turn it is, with the tips so far" {
  // On Monday, you take 6 tips and open a loop for the other waiter.
  evening = Night.monday.evening()
  now = played(evening.start, [(10, 14), (11, 14), (12, 15), (12, 13), (12, 14), (4, 6)])
  expect (now.turn, now.tips(:you), now.tips(:rival)) == (:rival, 6, 0)
  (value, outlook) = each((7, "you win by 1."), (6, "you draw."), (5, "you lose by 1."))
  expect hint(evening.menu, now, Advice { swap: Swap { a: 5, b: 7 }, value }).ends_with(outlook)
}

// This rests on how the kitchen shuffles: no loop of its making goes beyond two neighbors.
test "the reason that a word can't be picked is true" (deal: Deal, picks: List<u8>) {
  now = wandered(deal.evening().start, picks)
  if now.is_over() { return }
  garbled = now.board.loops().flat_map(words => words)
  for word in garbled {
    reason = why_stuck(now, word) else ""
    if now.has_tip_showing() {
      is_in_open_loop = now.open_loops().any(words => words.has(word))
      expect reason == if is_in_open_loop { "" } else { excuse(:join_with_tip_showing) }
    } else if garbled.any(other => now.room.are_in_reach(word, other)) {
      expect reason == ""
    } else {
      expect reason.starts_with("That table's neighbors have all been served")
    }
  }
}
