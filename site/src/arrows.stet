// Routes an arrow from each misplaced sound to its home, around whatever is in the way.
import ./floor_plan { FloorPlan, table_radius }
import ./geometry { Area, Point }
import ./service { Service, Swap, is_legal }

// An arrow is an arc, which may bend by any of these angles.
const bends = [20.0, 35.0, 50.0, 62.0, 75.0, 88.0, 6.0, -12.0, -25.0, -40.0, -55.0, -70.0, -85.0]

// Two arrows' coins have to be this far apart for each to be pressed.
const coin_spacing = 44.0

// The points start at the edge of one plate, and stop just short of the other.
pub data Arrow { key from: Int, to: Int, points: List<Point> }

pub fn Arrow.path(self) -> Text { "M " + @points.map(point => point.text()).join(" L ") }

pub fn Arrow.middle(self) -> Point { @points[@points.size / 2] }

fn Arrow.tip(self) -> Point { @points[@points.size - 1] }

// Gives the transform that puts an arrowhead at the arrow's end.
pub fn Arrow.head(self) -> Text {
  heading = @points[@points.size - 2].degrees_to(@tip())
  "translate({@tip().text()}) rotate({heading.to_fixed(0)})"
}

fn route_all(plan: FloorPlan, now: Service) -> List<Arrow> {
  claim every arrow in result {
    now.board.has(arrow.from) and now.board.sounds[arrow.from] == arrow.to
  }

  claim every from, to in now.board.sounds {
    from == to or any arrow in result { arrow.from == from }
  }

  var routed = List<Arrow>()
  for from, to in now.board.sounds {
    if from == to { continue }
    routed.push(route(plan, now, from, routed, _ => true) else panic("every arc is hidden"))
  }

  routed
}

// Returns the arc for this word's sound that's easiest to follow, of those that will do.
fn route(
  plan: FloorPlan,
  now: Service,
  from: Int,
  others: [Arrow],
  will_do: fn(Arrow) -> Bool,
) -> Arrow? {
  claim if result is some(arrow) { arrow.from == from and arrow.to == now.board.sounds[from] }

  liked = liked_bend(now, from)

  // Two wide plates side by side can hide all of a shallow arc.
  arcs = bends.map(bend => (bend, bent(plan, from, now.board.sounds[from], bend)))
  usable = arcs.filter(((_, arc)) => arc.points.size >= 2 and will_do(arc))
  (_, best) = try usable.min_by(((bend, arc)) => clutter(plan, arc, others) + (bend - liked).abs())
  best
}

// A coin lies on each arrow that offers a tip, while there's a swap left to take it with.
pub data Coin { from: Int, to: Int, tips: Int, center: Point }

pub fn Coin.swap(self) -> Swap { Swap { a: @to, b: @from } }

pub data Layout { arrows: List<Arrow>, coins: List<Coin> }

spec fn takes(coin: Coin, swap: Swap) -> Bool {
  coin.swap() == swap or coin.swap() == Swap { a: swap.b, b: swap.a }
}

spec fn lies_on(coin: Coin, arrow: Arrow) -> Bool {
  (arrow.from, arrow.to) == (coin.from, coin.to)
    and any point in arrow.points { identical(point, coin.center) }
}

spec fn can_all_be_pressed(coins: [Coin]) -> Bool {
  every later in 0..coins.size {
    every earlier in 0..later { can_both_be_pressed(coins[earlier].center, coins[later].center) }
  }
}

pub fn lay_out(plan: FloorPlan, now: Service) -> Layout {
  // Every tip that can be taken has a coin that takes it.
  claim every swap: Swap {
    if is_legal(now, swap) and now.tips_for(swap) > 0 {
      any coin in result.coins { takes(coin, swap) }
    }
  }

  // Each coin sends a sound home, and lies on that sound's arrow.
  claim every coin in result.coins {
    is_legal(now, coin.swap()) and now.board.sounds[coin.from] == coin.to
  }

  claim every coin in result.coins {
    any arrow in result.arrows { lies_on(coin, arrow) }
  }

  // A press on one coin never takes another.
  claim can_all_be_pressed(result.coins)

  routed = route_all(plan, now)
  var arrows = routed.filter(arrow => not needs_coin(now, arrow)), coins = List<Coin>()

  // The arrows with the least room choose first.
  queue = routed
    .filter(arrow => needs_coin(now, arrow))
    .sorted_by(arrow => arrow.points.count(point => overlap(plan, point) == 0.0))
  for at, planned in queue {
    invariant coins.size == at
    invariant every i, coin in coins { coin.from == queue[i].from and coin.to == queue[i].to }
    invariant every coin in coins {
      any arrow in arrows { lies_on(coin, arrow) }
    }

    invariant can_all_be_pressed(coins)

    // An arrow that has no room for its coin takes another bend.
    arrow = if has_room(plan, coins, planned) {
      planned
    } else {
      route(plan, now, planned.from, routed, arc => has_room(plan, coins, arc))
        else panic("no arc has room for a coin")
    }

    arrows.push(arrow)
    center = best_spot(plan, coins, arrow, queue[at + 1..], routed)
    tips = now.tips_for(Swap { a: arrow.from, b: arrow.to })
    coins.push(Coin { from: arrow.from, to: arrow.to, tips, center })
  }

  Layout { arrows: arrows.sorted_by(arrow => arrow.from), coins }
}

// The two arrows of a pair stand for the same swap, so they share a coin.
fn needs_coin(now: Service, arrow: Arrow) -> Bool {
  is_shared = now.board.sounds[arrow.to] == arrow.from and arrow.from < arrow.to
  now.swaps_left > 0 and now.offers_tip(arrow.from) and not is_shared
}

// A coin goes as near the middle of its arrow as it can without covering anything, or taking the
// last place on an arrow that's still waiting for one.
fn best_spot(
  plan: FloorPlan,
  coins: [Coin],
  arrow: Arrow,
  waiting: [Arrow],
  routed: [Arrow],
) -> Point {
  claim any point in arrow.points { identical(point, result) }
  claim every coin in coins { can_both_be_pressed(coin.center, result) }

  needs = waiting.map(other => free_spots(plan, coins, other))
  free_spots(plan, coins, arrow).min_by(
    point => (
      needs.count(spots => not spots.any(spot => can_both_be_pressed(point, spot))),
      overlap(plan, point),
      is_at_crossing(routed, point),
      point.distance_to(arrow.middle()),
    )
  ) else panic("the arrow has no room for a coin")
}

fn free_spots(plan: FloorPlan, coins: [Coin], arrow: Arrow) -> List<Point> {
  arrow.points.filter(
    point => not is_on_a_plate(plan, point) and coins.all(coin => can_both_be_pressed(coin.center, point))
  )
}

fn has_room(plan: FloorPlan, coins: [Coin], arrow: Arrow) -> Bool {
  not free_spots(plan, coins, arrow).is_empty()
}

fn can_both_be_pressed(a: Point, b: Point) -> Bool { a.distance_to(b) >= coin_spacing }

// Nobody could tell which arrow a coin belonged to if it lay here.
fn is_at_crossing(routed: [Arrow], point: Point) -> Bool {
  routed.count(arrow => arrow.points.any(other => other.distance_to(point) < coin_spacing / 2.0))
    > 1
}

// A coin's middle here would hide a word, or lie on its plate's rim.
fn is_on_a_plate(plan: FloorPlan, point: Point) -> Bool {
  plan.plates.any(plate => plate.area.is_near(point, 4.0))
}

// Gives how far a coin at this point would reach over the plates.
fn overlap(plan: FloorPlan, point: Point) -> F64 {
  plan.plates.sum(plate => max(coin_spacing / 2.0 - plate.area.gap_to(point), 0.0))
}

// An arrow that stays at one table follows its edge, and one that leaves goes nearly straight.
fn liked_bend(now: Service, from: Int) -> F64 {
  if now.offers_tip(from) { return 20.0 }
  if now.room.words_at(now.room.table_of[from]).size == 2 { 88.0 } else { 62.0 }
}

fn bent(plan: FloorPlan, from: Int, to: Int, bend: F64) -> Arrow {
  (start, end) = (plan.plates[from].area, plan.plates[to].area)
  whole = geometry.arc(start.center, end.center, bend, steps: 60)
  points = whole.filter(point => not start.is_near(point, -6.0) and not end.is_near(point, 9.0))
  Arrow { from, to, points }
}

// Lists the cloches, and the plates that the arrow has no business with.
fn obstacles(plan: FloorPlan, arrow: Arrow) -> List<Area> {
  var areas = plan.tables.map(center => Area { center, width: 64.0, height: 52.0 })
  for word, plate in plan.plates {
    if word != arrow.from and word != arrow.to { areas.push(plate.area) }
  }

  areas
}

// Scores how hard an arrow would be to follow, in the degrees of bend that avoiding it is worth.
fn clutter(plan: FloorPlan, arrow: Arrow, others: [Arrow]) -> F64 {
  areas = obstacles(plan, arrow)
  hidden_points = arrow.points.count(point => areas.any(area => area.is_near(point, 7.0)))
  close_arrows = others.count(other => are_crowded(arrow, other))
  lost_points = arrow.points.count(point => not plan.floor().is_near(point, -8.0))
  F64(8 * stray_points(plan, arrow) + 25 * hidden_points + 80 * close_arrows + 1000 * lost_points)
}

// Counts the points that lie on some third table.
fn stray_points(plan: FloorPlan, arrow: Arrow) -> Int {
  var count = 0
  for table, center in plan.tables {
    if table == plan.plates[arrow.from].table or table == plan.plates[arrow.to].table { continue }
    count += arrow.points.count(point => point.distance_to(center) < table_radius + 12.0)
  }

  count
}

// Whether two arrows run side by side, or one's head lies on the other's tail.
fn are_crowded(a: Arrow, b: Arrow) -> Bool {
  a.middle().distance_to(b.middle()) < coin_spacing
    or a.tip().distance_to(b.points[0]) < 30.0
    or b.tip().distance_to(a.points[0]) < 30.0
}
