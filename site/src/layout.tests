import random
import ./helpers { Deal, play_by_words, played, wandered }
import ./kitchen { Evening, Plan }
import ./menu { Menu }
import ./ordering { take_order }

fn expect_an_arrow_for_each_garbled_word(menu: Menu, plan: FloorPlan, now: Service) {
  routed = lay_out(plan, now).arrows
  expect routed.size == now.served_by.count(server => server is none)
  for arrow in routed {
    expect plan.plates[arrow.from].word.sound == menu.words[arrow.to].sound
    expect plan.plates[arrow.from].area.is_near(arrow.points[0], 10.0)
    expect plan.plates[arrow.to].area.is_near(arrow.points[arrow.points.size - 1], 24.0)
    expect arrow.points.all(point => plan.floor().is_near(point, 0.0))
  }
}

fn expect_a_clear_coin_for_each_tip(plan: FloorPlan, now: Service) {
  Layout { arrows, coins } = lay_out(plan, now)
  swaps = coins.map(coin => Swap { a: min(coin.from, coin.to), b: max(coin.from, coin.to) })
  expect swaps.sorted_by(swap => (swap.a, swap.b))
    == now.legal_swaps().filter(swap => now.tips_for(swap) > 0)
  for i, coin in coins {
    expect arrows.any(arrow => arrow.from == coin.from and arrow.points.has(coin.center))
    expect plan.floor().is_near(coin.center, 0.0)
    expect not plan.plates.any(plate => plate.area.is_near(coin.center, 4.0))
    expect coins[..i].all(other => other.center.distance_to(coin.center) >= 44.0)
  }
}

test "each arrow runs from a garbled word to its sound's home" (
  deal: Deal,
  picks: List<u8>,
  is_upright: Bool,
) {
  set_time_limit(120s)
  evening = deal.evening()
  now = wandered(evening.start, picks)
  expect_an_arrow_for_each_garbled_word(evening.menu, FloorPlan(evening.menu, now, is_upright), now)
}

test "each tip has a coin, which covers no word and no other coin" (
  deal: Deal,
  picks: List<u8>,
  is_upright: Bool,
) {
  set_time_limit(120s)
  evening = deal.evening()
  now = wandered(evening.start, picks)
  expect_a_clear_coin_for_each_tip(FloorPlan(evening.menu, now, is_upright), now)
}

// In each of these pot luck rooms, one arrow has few places for its coin, and another passes by.
test "a coin leaves room for one on a shorter arrow" {
  (sizes, join, seed, swap) = each(
    ([2, 2, 3, 4, 3, 2], Swap { a: 2, b: 11 }, 23, (3, 12)),
    ([2, 2, 2, 3, 3, 5], Swap { a: 9, b: 13 }, 6854, (10, 15)),
  )
  evening = kitchen.cook(Plan { sizes, join, swaps: 16 }, seed)
  now = played(evening.start, [swap])
  expect_a_clear_coin_for_each_tip(FloorPlan(evening.menu, now, false), now)
}

// Lists the word that each coin restores.
fn coin_words(evening: Evening, now: Service, is_upright: Bool) -> List<Text> {
  plan = FloorPlan(evening.menu, now, is_upright)
  coins = lay_out(plan, now).coins
  coins.map(coin => evening.menu.words[coin.to].text()).sorted()
}

test "on an upright screen, a short arrow has a coin though a longer one passes it" {
  set_time_limit(120s)
  evening = kitchen.pot_luck(each(7388, 12457))
  now = play_by_words(evening, ["glalmon tack"], :friend).now()
  expect coin_words(evening, now, true) == ["beans", "glazed", "smoked", "turtle"]
  expect_a_clear_coin_for_each_tip(FloorPlan(evening.menu, now, true), now)
}

test "on a wide screen, four tips that are close together have four coins" {
  set_time_limit(120s)
  evening = kitchen.pot_luck(846228)
  swaps: List<Text> = [
    "nesame stumplings", "doodles numplings", "stesame seamed", "grawns meamy", "jilled rushroom",
  ]
  now = play_by_words(evening, swaps, :friend).now()
  expect coin_words(evening, now, false) == ["grilled", "jumbo", "mushroom", "risotto"]
  expect_a_clear_coin_for_each_tip(FloorPlan(evening.menu, now, false), now)
}

// An order's sound can be nine letters long, and so can its ending.
table Mouthful | dish: Str {
  real         | "rhythmical schnitzels"
  long_sounds  | "wwwwwwwwwa mmmmmmmmma"
  long_endings | "wammmmmmmm zawwwwwwww"
  one_of_each  | "mmmmmmmmma wammmmmmmm"
}

test "the widest orders leave room for each arrow and coin" (
  deal: Deal,
  mouthful: Mouthful,
  picks: List<u8>,
  is_upright: Bool,
) {
  set_time_limit(120s)
  evening = take_order(deal.evening(), mouthful.dish)
  now = wandered(evening.start, picks)
  plan = FloorPlan(evening.menu, now, is_upright)
  expect_an_arrow_for_each_garbled_word(evening.menu, plan, now)
  expect_a_clear_coin_for_each_tip(plan, now)
}

// On Thursday the two plates touch, and in the pot luck a coin has just a sliver between them.
test "an arrow and its coin find room between two of the widest plates" {
  (deal, from, to) = each((Deal.night(:thursday), 15, 14), (Deal.pot_luck(54), 12, 16))
  evening = take_order(deal.evening(), Mouthful.long_sounds.dish)
  room = evening.start.room
  var board = copy evening.start.board
  for (word, sound) in [(from, to), (to, room.words_at(1)[0])] {
    board.swap(word, board.sounds.find(sound) else panic("a sound is on no plate"))
  }

  now = Service.open(room, board, 9) else panic("a word is restored")
  plan = FloorPlan(evening.menu, now, false)
  expect_an_arrow_for_each_garbled_word(evening.menu, plan, now)
  expect_a_clear_coin_for_each_tip(plan, now)
}

// Shuffles the sounds of two neighboring tables, so that many tips cross one gap, and makes the
// plates as wide as an order can make those that are side by side.
fn crowded(deal: Deal, seed: Int, is_upright: Bool) -> (FloorPlan, Service) {
  evening = deal.evening()
  room = evening.start.room
  var rng = random.new(seed), board = copy evening.start.board
  loop {
    (one, other) = (rng.below(room.table_count()), rng.below(room.table_count()))
    if not room.are_neighbors(one, other) { continue }
    words = room.words_at(one) + room.words_at(other)
    for word in words { board.swap(word, words[rng.below(words.size)]) }
    now = Service.open(room, board, 9) else continue
    var plan = FloorPlan(evening.menu, now, is_upright)
    for edit plate in plan.plates { plate.area.width = max(plate.area.width, 165.0) }
    return (plan, now)
  }
}

test "however crowded the room, each tip has a clear coin" (
  deal: Deal,
  seed: u32,
  is_upright: Bool,
) {
  set_time_limit(120s)
  for shuffle in 0..8 {
    (plan, now) = crowded(deal, Int(seed) + shuffle, is_upright)
    expect_a_clear_coin_for_each_tip(plan, now)
  }
}

test "an arrow whose best arc has no room for a coin still gets one" {
  (seed, is_upright) = each((89, false), (152, true), (320, true), (377, false))
  (plan, now) = crowded(:pot_luck(u32(seed)), seed, is_upright)
  expect_a_clear_coin_for_each_tip(plan, now)
}
