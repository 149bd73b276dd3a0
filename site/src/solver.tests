import random
import ./helpers { played, quiet_room, wandered }
import ./kitchen
import ./loop_game { Referee }
import ./shapes { shape }
import ./week { Night }

type Word = Int where 0 <= it < 9
type Supply = Int where 0 <= it <= 6

// This tries every line of play, remembers nothing, and reads the tips off the service.
fn plain_value(now: Service) -> Int {
  now.legal_swaps().map(swap => plain_value_of(now, swap)).max() else 0
}

fn plain_value_of(now: Service, swap: Swap) -> Int {
  next = now.after(swap) else panic("a legal swap was refused")
  earned = next.tips(now.turn) - now.tips(now.turn)
  if next.turn == now.turn { earned + plain_value(next) } else { earned - plain_value(next) }
}

fn expect_best_advice(now: Service) {
  advice = advise(now) else {
    expect now.is_over()
    return
  }

  expect advice.value == plain_value(now)
  expect advice.value == plain_value_of(now, advice.swap)
}

test "advice matches a plain search in a tangled room" (
  tangles: List<(Word, Word)>,
  swaps: Supply,
) {
  set_time_limit(120s)
  quiet = quiet_room(2, [2, 2, 3, 2], swaps)
  var board = quiet.board
  for (a, b) in tangles {
    if board.sounds[a] != b and board.sounds[b] != a { board.swap(a, b) }
  }

  expect_best_advice(Service.open(quiet.room, board, swaps) else panic("a word is right"))
}

test "advice matches a plain search late in a long service" (picks: [u8; 6]) {
  set_time_limit(120s)
  expect_best_advice(wandered(quiet_room(2, [3, 2, 4, 3], 13), picks))
}

// Checks the advice at each swap of a game. With seed 0 it's always followed, and with any other,
// about half of the swaps are random.
fn referee_a_game(start: Service, seed: Int) {
  var now = start, referee = Referee(start.room.columns), rng = random.new(seed)
  while advise(now) is some(advice) {
    advised = now.after(advice.swap) else panic("the advice is illegal")
    earned = advised.tips(now.turn) - now.tips(now.turn)
    expect referee.confirms(now, advice.value)
    expect referee.confirms(advised, if earned > 0 { advice.value - earned } else { -advice.value })
    now = if seed == 0 or rng.below(2) == 0 { advised } else { wandered(now, [u8(rng.below(256))]) }
  }

  expect now.is_over() and referee.confirms(now, 0)
}

test "advice matches a second version of the game all through each night" {
  set_time_limit(120s)
  referee_a_game(each(Night.all).evening().start, each(0..4))
}

test "advice matches a second version of the game all through a pot luck" {
  set_time_limit(120s)
  seed = each(0..6)
  referee_a_game(kitchen.pot_luck(seed).start, seed)
}

test "advice matches a second version of the game in a room of the largest size" {
  set_time_limit(120s)
  plan = kitchen.Plan { sizes: [4, 2, 3, 3, 5, 4], join: Swap { a: 12, b: 17 }, swaps: 23 }
  referee_a_game(kitchen.cook(plan, 1).start, each(0, 1))
}

test "it doesn't confuse a loop that was just joined with one that may be shut again" {
  joined = played(quiet_room(2, [2, 2, 2, 2], 9), [(1, 3)])
  found_open = Service.open(joined.room, joined.board, 8) else panic("a word is right")
  expect found_open.legal_swaps().size == joined.legal_swaps().size + 1
  expect shape(found_open) != shape(joined)
}

test "it opens the short loops first" {
  advice = advise(quiet_room(2, [4, 4, 2, 2], 12)) else panic("there's a swap")
  expect advice.swap.a >= 8 and advice.value == -4
}

test "it hands back four tips to win eight" {
  opened = played(quiet_room(2, [2, 2, 4, 4], 12), [(1, 3)])
  expect advise(opened) == Advice { swap: Swap { a: 0, b: 2 }, value: 4 }
}

test "it takes the four if there aren't enough swaps left for the eight" {
  opened = played(quiet_room(2, [2, 2, 4, 4], 6), [(1, 3)])
  advice = advise(opened) else panic("there's a swap")
  expect opened.tips_for(advice.swap) == 1 and advice.value == 3
}
