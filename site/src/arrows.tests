import ./helpers { wandered }
import ./week { Night }

test "each arrow runs from a garbled word to its sound's home" (
  night: Night,
  picks: List<u8>,
  is_upright: Bool,
) {
  set_time_limit(120s)
  evening = night.evening()
  now = wandered(evening.start, picks)
  plan = FloorPlan(evening.menu, now, is_upright)
  routed = route_all(plan, now)
  expect routed.size == now.served_by.count(server => server is none)
  for arrow in routed {
    expect plan.plates[arrow.from].word.sound == evening.menu.words[arrow.to].sound
    expect plan.plates[arrow.from].area.is_near(arrow.points[0], 10.0)
    expect plan.plates[arrow.to].area.is_near(arrow.points[arrow.points.size - 1], 24.0)
    expect arrow.points.all(point => plan.floor().is_near(point, 0.0))
  }
}

test "no coin covers a word or another coin" (night: Night, picks: List<u8>, is_upright: Bool) {
  set_time_limit(120s)
  evening = night.evening()
  now = wandered(evening.start, picks)
  plan = FloorPlan(evening.menu, now, is_upright)
  coins = place_coins(plan, now, route_all(plan, now)).map(coin => coin.center)
  for i, coin in coins {
    expect not plan.plates.any(plate => plate.area.is_near(coin, 4.0))
    expect coins[..i].all(other => other.distance_to(coin) > 32.0)
  }
}
