import ./helpers { game_of, quiet_room }

// You open a loop of 4, and the rival takes it all and opens a loop of 5.
fn sample() -> Game {
  game_of(quiet_room(2, [2, 2, 3, 2], 12), [(1, 3), (1, 2), (0, 3), (1, 3), (6, 8)])
}

test "a swap that isn't allowed changes nothing" {
  var game = sample()
  expect not game.play(Swap { a: 0, b: 4 })
  expect game == sample()
}

test "a turn has the loops that were open at its start, and the tips that it earned" {
  expect sample().turn_from(0) == Turn { start: 0, end: 1, open_loops: [], tips: 0 }
  expect sample().turn_from(1) == Turn { start: 1, end: 5, open_loops: [[0, 1, 2, 3]], tips: 4 }
  expect sample().turn_from(5) == Turn { start: 5, end: 5, open_loops: [[4, 5, 6, 7, 8]], tips: 0 }
}

test "a game can be taken back to before a waiter's last swap" {
  var game = sample()
  expect game.last_swap_by([:you]) == 0 and game.last_swap_by([:you, :rival]) == 4
  game.rewind(2)
  expect (game.now().tips(:rival), game.now().swaps_left) == (1, 10)
  game.rewind(0)
  expect game.last_swap_by([:you, :rival]) is none
}
