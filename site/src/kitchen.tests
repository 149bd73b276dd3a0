import ./helpers { Deal, rude_words }

test "each table is one loop, and the kitchen's last swap joins two of them" {
  evening = cook(Plan { sizes: [3, 2, 2, 2], join: Swap { a: 2, b: 4 }, swaps: 9 }, 1)
  expect evening.start.board.loops() == [[0, 1, 2, 3, 4], [5, 6], [7, 8]]
  expect (evening.start.turn, evening.start.swaps_left) == (:you, 9)
}

test "pot luck can be won, and starts with a tip showing" {
  set_time_limit(120s)
  evening = pot_luck(each(0..4))
  expect evening.menu.words.size == evening.start.board.size()
  expect evening.start.has_tip_showing()
  expect (solver.advise(evening.start)?.value else 0) > 0
}

test "there are dishes for every plan that pot luck can make" (seed: u32) {
  var rng = random.new(seed)
  plan = random_plan(edit rng)
  expect cook(plan, seed).menu.dishes.map(dish => dish.words().size) == plan.sizes
}

test "no sound and ending on a menu make a rude word" (deal: Deal) {
  expect rude_words(deal.evening().menu.words) == []
}

test "none of the first 200 pot lucks can make a rude word" {
  set_time_limit(5m)
  seeds = List.filled_by(200, seed => seed)
  expect seeds.filter(seed => not rude_words(pot_luck(seed).menu.words).is_empty()) == []
}
