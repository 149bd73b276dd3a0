// Routes an arrow from each misplaced sound to its home, around whatever is in the way.
import ./floor_plan { FloorPlan, table_radius }
import ./geometry { Area, Point }
import ./service { Service }

// An arrow is an arc, which may bend by any of these angles.
const bends = [20.0, 35.0, 50.0, 62.0, 75.0, 88.0, 6.0, -12.0, -25.0, -40.0, -55.0, -70.0, -85.0]

// Two arrows run side by side if their middles are closer than this.
const side_by_side = 44.0

// The points start at the edge of one plate, and stop just short of the other.
pub data Arrow { key from: Int, to: Int, points: List<Point> }

pub fn Arrow.path(self) -> Text { "M " + @points.map(point => point.text()).join(" L ") }

pub fn Arrow.middle(self) -> Point { @points[@points.size / 2] }

fn Arrow.tip(self) -> Point { @points[@points.size - 1] }

// Gives the transform that puts an arrowhead at the arrow's end.
pub fn Arrow.head(self) -> Text {
  heading = @points[@points.size - 2].degrees_to(@tip())
  "translate({@tip().text()}) rotate({heading.to_fixed(0)})"
}

pub fn route_all(plan: FloorPlan, now: Service) -> List<Arrow> {
  claim every arrow in result {
    now.board.has(arrow.from) and now.board.sounds[arrow.from] == arrow.to
  }

  claim every from, to in now.board.sounds {
    from == to or any arrow in result { arrow.from == from }
  }

  var routed = List<Arrow>()
  for from, to in now.board.sounds {
    if from == to { continue }
    routed.push(route(plan, now, from, routed, _ => true) else panic("every arc is hidden"))
  }

  routed
}

// Returns the arc for this word's sound that's easiest to follow, of those that will do.
pub fn route(
  plan: FloorPlan,
  now: Service,
  from: Int,
  others: [Arrow],
  will_do: fn(Arrow) -> Bool,
) -> Arrow? {
  claim if result is some(arrow) { arrow.from == from and arrow.to == now.board.sounds[from] }

  liked = liked_bend(now, from)

  // Two wide plates side by side can hide all of a shallow arc.
  arcs = bends.map(bend => (bend, bent(plan, from, now.board.sounds[from], bend)))
  usable = arcs.filter(((_, arc)) => arc.points.size >= 2 and will_do(arc))
  (_, best) = try usable.min_by(((bend, arc)) => clutter(plan, arc, others) + (bend - liked).abs())
  best
}

// An arrow that stays at one table follows its edge, and one that leaves goes nearly straight.
fn liked_bend(now: Service, from: Int) -> F64 {
  if now.offers_tip(from) { return 20.0 }
  if now.room.words_at(now.room.table_of[from]).size == 2 { 88.0 } else { 62.0 }
}

fn bent(plan: FloorPlan, from: Int, to: Int, bend: F64) -> Arrow {
  (start, end) = (plan.plates[from].area, plan.plates[to].area)
  whole = geometry.arc(start.center, end.center, bend, steps: 60)
  points = whole.filter(point => not start.is_near(point, -6.0) and not end.is_near(point, 9.0))
  Arrow { from, to, points }
}

// Lists the cloches, and the plates that the arrow has no business with.
fn obstacles(plan: FloorPlan, arrow: Arrow) -> List<Area> {
  var areas = plan.tables.map(center => Area { center, width: 64.0, height: 52.0 })
  for word, plate in plan.plates {
    if word != arrow.from and word != arrow.to { areas.push(plate.area) }
  }

  areas
}

// Scores how hard an arrow would be to follow, in the degrees of bend that avoiding it is worth.
fn clutter(plan: FloorPlan, arrow: Arrow, others: [Arrow]) -> F64 {
  areas = obstacles(plan, arrow)
  hidden_points = arrow.points.count(point => areas.any(area => area.is_near(point, 7.0)))
  close_arrows = others.count(other => are_crowded(arrow, other))
  lost_points = arrow.points.count(point => not plan.floor().is_near(point, -8.0))
  F64(8 * stray_points(plan, arrow) + 25 * hidden_points + 80 * close_arrows + 1000 * lost_points)
}

// Counts the points that lie on some third table.
fn stray_points(plan: FloorPlan, arrow: Arrow) -> Int {
  var count = 0
  for table, center in plan.tables {
    if table == plan.plates[arrow.from].table or table == plan.plates[arrow.to].table { continue }
    count += arrow.points.count(point => point.distance_to(center) < table_radius + 12.0)
  }

  count
}

// Whether two arrows run side by side, or one's head lies on the other's tail.
fn are_crowded(a: Arrow, b: Arrow) -> Bool {
  a.middle().distance_to(b.middle()) < side_by_side
    or a.tip().distance_to(b.points[0]) < 30.0
    or b.tip().distance_to(a.points[0]) < 30.0
}
