import ./helpers { Deal, played, wandered }
import ./kitchen { Evening, Plan }

test "each arrow runs from a garbled word to its sound's home" (
  deal: Deal,
  picks: List<u8>,
  is_upright: Bool,
) {
  set_time_limit(120s)
  evening = deal.evening()
  now = wandered(evening.start, picks)
  plan = FloorPlan(evening.menu, now, is_upright)
  routed = route_all(plan, now)
  expect routed.size == now.served_by.count(server => server is none)
  for arrow in routed {
    expect plan.plates[arrow.from].word.sound == evening.menu.words[arrow.to].sound
    expect plan.plates[arrow.from].area.is_near(arrow.points[0], 10.0)
    expect plan.plates[arrow.to].area.is_near(arrow.points[arrow.points.size - 1], 24.0)
    expect arrow.points.all(point => plan.floor().is_near(point, 0.0))
  }
}

fn expect_a_clear_coin_for_each_tip(evening: Evening, now: Service, is_upright: Bool) {
  plan = FloorPlan(evening.menu, now, is_upright)
  coins = place_coins(plan, now, route_all(plan, now))
  swaps = coins.map(coin => Swap { a: min(coin.from, coin.to), b: max(coin.from, coin.to) })
  expect swaps.sorted_by(swap => (swap.a, swap.b))
    == now.legal_swaps().filter(swap => now.tips_for(swap) > 0)
  for i, coin in coins {
    expect not plan.plates.any(plate => plate.area.is_near(coin.center, 4.0))
    expect coins[..i].all(other => other.center.distance_to(coin.center) >= 44.0)
  }
}

test "each tip has a coin, which covers no word and no other coin" (
  deal: Deal,
  picks: List<u8>,
  is_upright: Bool,
) {
  set_time_limit(120s)
  evening = deal.evening()
  expect_a_clear_coin_for_each_tip(evening, wandered(evening.start, picks), is_upright)
}

// In each of these pot luck rooms, one arrow has few places for its coin, and another passes by.
test "a coin leaves room for one on a shorter arrow" {
  (sizes, slip, seed, swap) = each(
    ([2, 2, 3, 4, 3, 2], Swap { a: 2, b: 11 }, 23, (3, 12)),
    ([2, 2, 2, 3, 3, 5], Swap { a: 9, b: 13 }, 6854, (10, 15)),
  )
  evening = kitchen.cook(Plan { sizes, slip, swaps: 16 }, seed)
  expect_a_clear_coin_for_each_tip(evening, played(evening.start, [swap]), false)
}
