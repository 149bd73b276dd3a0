import ./helpers { played, quiet_room }

// The tables have words 0 1, then 2 3 4, and then 5 6.
fn effect_of(swaps: [(Int, Int)]) -> Text {
  start = quiet_room(3, [2, 3, 2], 9)
  (a, b) = swaps[swaps.size - 1]
  effect(played(start, swaps[..swaps.size - 1]), Swap { a, b }, played(start, swaps))
}

expect effect_of([(1, 4)]) == "Joins loops of 2 and 3 into one of 5"
expect effect_of([(1, 4), (0, 2)]) == "Splits a loop of 5 into 3 and 2"
expect effect_of([(1, 4), (0, 4)]) == "Splits a word off a loop of 5"
expect effect_of([(1, 4), (0, 4), (1, 4)]) == "Splits a word off a loop of 4, and shuts the rest"
expect effect_of([(1, 4), (0, 2), (1, 2)]) == "Finishes a loop"

test "a word whose neighbors have all been served says so" {
  now = played(quiet_room(3, [2, 2, 2], 9), [(1, 3), (1, 2), (1, 3)])
  expect (why_stuck(now, 0) else "").starts_with("That table's neighbors have all been served")
}
