import ./helpers { played, wandered }
import ./kitchen { Plan }
import ./week { Night }

test "each arrow runs from a garbled word to its sound's home" (
  night: Night,
  picks: List<u8>,
  is_upright: Bool,
) {
  set_time_limit(120s)
  evening = night.evening()
  now = wandered(evening.start, picks)
  plan = FloorPlan(evening.menu, now, is_upright)
  routed = route_all(plan, now)
  expect routed.size == now.served_by.count(server => server is none)
  for arrow in routed {
    expect plan.plates[arrow.from].word.sound == evening.menu.words[arrow.to].sound
    expect plan.plates[arrow.from].area.is_near(arrow.points[0], 10.0)
    expect plan.plates[arrow.to].area.is_near(arrow.points[arrow.points.size - 1], 24.0)
    expect arrow.points.all(point => plan.floor().is_near(point, 0.0))
  }
}

test "no coin covers a word or another coin" (night: Night, picks: List<u8>, is_upright: Bool) {
  set_time_limit(120s)
  evening = night.evening()
  now = wandered(evening.start, picks)
  plan = FloorPlan(evening.menu, now, is_upright)
  coins = place_coins(plan, now, route_all(plan, now)).map(coin => coin.center)
  for i, coin in coins {
    expect not plan.plates.any(plate => plate.area.is_near(coin, 4.0))
    expect coins[..i].all(other => other.distance_to(coin) > 32.0)
  }
}

// In each of these pot luck rooms, one arrow has few places for its coin, and another passes by.
test "a coin leaves room for one on a shorter arrow" {
  (sizes, slip, seed, swap) = each(
    ([2, 2, 3, 4, 3, 2], Swap { a: 2, b: 11 }, 56, (3, 12)),
    ([2, 2, 2, 3, 3, 5], Swap { a: 9, b: 13 }, 6854, (10, 15)),
  )
  evening = kitchen.cook(Plan { sizes, slip, swaps: 16 }, seed)
  now = played(evening.start, [swap])
  plan = FloorPlan(evening.menu, now, false)
  coins = place_coins(plan, now, route_all(plan, now)).map(coin => coin.center)
  expect coins.size == now.legal_swaps().count(legal => now.tips_for(legal) > 0)
  for i, coin in coins {
    expect not plan.plates.any(plate => plate.area.is_near(coin, 4.0))
    expect coins[..i].all(other => other.distance_to(coin) >= 44.0)
  }
}
