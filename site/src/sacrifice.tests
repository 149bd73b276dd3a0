import ./helpers { game_of, quiet_room }

// Each of these plays out one loop in a room whose tables have 2, 2, 3 and 3 words.
const open_four: List<(Int, Int)> = [(1, 3)]
const take_four: List<(Int, Int)> = [(1, 2), (0, 3), (1, 3)]
const open_six: List<(Int, Int)> = [(6, 9)]
const take_six: List<(Int, Int)> = [(6, 7), (6, 8), (4, 9), (5, 9), (6, 9)]

fn explanations(swaps: [(Int, Int)], supply: Int = 20) -> List<Text> {
  game = game_of(quiet_room(2, [2, 2, 3, 3], supply), swaps)
  find_all(game).map(sacrifice => sacrifice.explanation())
}

test "handing back two pairs is explained, once the long loop has been collected" {
  swaps = open_four + [(0, 2), (0, 3), (1, 2)] + open_six + take_six
  expect explanations(swaps[..each(0..10)]).is_empty()
  expect explanations(swaps) == [
    "On swap 2 I passed up a tip and left you loops of 2 and 2. "
      + "You took 4 tips, and then left me a loop of 6. From that I took 6 tips.",
  ]
}

test "if the swaps run out, he quotes the tips that he got and not the whole loop" {
  swaps = open_four + [(0, 2), (0, 3), (1, 2)] + open_six + take_six[..1]
  expect explanations(swaps, supply: 6)[0].ends_with("a loop of 6. From that I took 1 tip.")
}

test "opening the short loop is a sacrifice if it wins the long one" {
  // He takes one table of a first loop and opens four words, and you take them and open six.
  game = game_of(quiet_room(3, [2, 2, 2, 3, 3], 20), [
    (3, 5), (3, 4), (3, 5), (1, 3), (1, 2), (0, 3), (1, 3),
    (8, 11), (8, 9), (8, 10), (6, 11), (7, 11), (8, 11),
  ])
  expect find_all(game).map(sacrifice => sacrifice.explanation()) == [
    "On swap 4 I offered you a loop of 4. "
      + "You took 4 tips, and then left me a loop of 6. From that I took 6 tips.",
  ]
}

test "being made to open the long loop is no sacrifice" {
  expect explanations(open_four + take_four + open_six + take_six).is_empty()
}
