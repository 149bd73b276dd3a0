// Routes an arrow from each misplaced sound to its home, around whatever is in the way.
import ./floor_plan { FloorPlan, table_radius }
import ./geometry { Area, Point }
import ./service { Service }

// An arrow is an arc, which may bend by any of these angles.
const bends = [20.0, 35.0, 50.0, 62.0, 75.0, 88.0, 6.0, -12.0, -25.0, -40.0, -55.0, -70.0, -85.0]

// An arrow that leaves its table goes nearly straight, and one that stays follows the table's edge.
const leaving_bend = 20.0
const pair_bend = 88.0
const edge_bend = 62.0

const steps_per_arc = 60

// An arrow starts this far inside its plate, and stops this far short of the other for its head.
const tail_inset = 6.0
const head_room = 9.0

const cloche_width = 64.0
const cloche_height = 52.0

// An arrow that comes closer than this to an obstacle, a wall, a third table or another arrow is
// cluttered.
const obstacle_clearance = 7.0
const wall_clearance = 8.0
const table_clearance = 12.0
const middle_to_middle = 44.0
const head_to_tail = 30.0

// These say how many degrees of bend it's worth to avoid each kind of clutter. A point is stray on
// a third table, hidden under an obstacle, and lost off the floor.
const stray_point_weight = 8
const hidden_point_weight = 25
const close_arrow_weight = 80
const lost_point_weight = 1000

// The points start at the edge of one plate, and stop just short of the other.
pub data Arrow { key from: Int, to: Int, points: List<Point> }

pub fn Arrow.path(self) -> Text { "M " + @points.map(point => point.text()).join(" L ") }

pub fn Arrow.middle(self) -> Point { @points[@points.size / 2] }

fn Arrow.tip(self) -> Point { @points[@points.size - 1] }

// Gives the transform that puts an arrowhead at the arrow's end.
pub fn Arrow.head(self) -> Text {
  heading = @points[@points.size - 2].degrees_to(@tip())
  "translate({@tip().text()}) rotate({heading.to_fixed(0)})"
}

pub fn route_all(plan: FloorPlan, now: Service) -> List<Arrow> {
  claim every arrow in result {
    now.board.has(arrow.from) and now.board.sounds[arrow.from] == arrow.to
  }

  claim every from, to in now.board.sounds {
    from == to or any arrow in result { arrow.from == from }
  }

  var routed = List<Arrow>()
  for from, to in now.board.sounds {
    if from == to { continue }
    routed.push(route(plan, now, from, routed, _ => true) else panic("every arc is hidden"))
  }

  routed
}

// Returns the arc for this word's sound that's easiest to follow, of those that will do.
pub fn route(
  plan: FloorPlan,
  now: Service,
  from: Int,
  others: [Arrow],
  will_do: fn(Arrow) -> Bool,
) -> Arrow? {
  claim if result is some(arrow) { arrow.from == from and arrow.to == now.board.sounds[from] }

  liked = liked_bend(now, from)

  // Two wide plates side by side can hide all of a shallow arc.
  arcs = bends.map(bend => (bend, bent(plan, from, now.board.sounds[from], bend)))
  usable = arcs.filter(((_, arc)) => arc.points.size >= 2 and will_do(arc))
  (_, best) = try usable.min_by(((bend, arc)) => clutter(plan, arc, others) + (bend - liked).abs())
  best
}

fn liked_bend(now: Service, from: Int) -> F64 {
  if now.offers_tip(from) { return leaving_bend }
  if now.room.words_at(now.room.table_of[from]).size == 2 { pair_bend } else { edge_bend }
}

fn bent(plan: FloorPlan, from: Int, to: Int, bend: F64) -> Arrow {
  (start, end) = (plan.plates[from].area, plan.plates[to].area)
  whole = geometry.arc(start.center, end.center, bend, steps: steps_per_arc)
  points = whole.filter(
    point => not start.is_near(point, -tail_inset) and not end.is_near(point, head_room)
  )
  Arrow { from, to, points }
}

// Lists the cloches, and the plates that the arrow has no business with.
fn obstacles(plan: FloorPlan, arrow: Arrow) -> List<Area> {
  var areas = plan.tables.map(center => Area { center, width: cloche_width, height: cloche_height })
  for word, plate in plan.plates {
    if word != arrow.from and word != arrow.to { areas.push(plate.area) }
  }

  areas
}

// Scores how hard an arrow would be to follow, in the degrees of bend that avoiding it is worth.
fn clutter(plan: FloorPlan, arrow: Arrow, others: [Arrow]) -> F64 {
  areas = obstacles(plan, arrow)
  hidden_points =
    arrow.points.count(point => areas.any(area => area.is_near(point, obstacle_clearance)))
  close_arrows = others.count(other => are_crowded(arrow, other))
  lost_points = arrow.points.count(point => not plan.floor().is_near(point, -wall_clearance))
  F64(
    stray_point_weight * stray_points(plan, arrow)
      + hidden_point_weight * hidden_points
      + close_arrow_weight * close_arrows
      + lost_point_weight * lost_points
  )
}

// Counts the points that lie on some third table.
fn stray_points(plan: FloorPlan, arrow: Arrow) -> Int {
  var count = 0
  for table, center in plan.tables {
    if table == plan.plates[arrow.from].table or table == plan.plates[arrow.to].table { continue }
    count += arrow.points.count(point => point.distance_to(center) < table_radius + table_clearance)
  }

  count
}

// Whether two arrows run side by side, or one's head lies on the other's tail.
fn are_crowded(a: Arrow, b: Arrow) -> Bool {
  a.middle().distance_to(b.middle()) < middle_to_middle
    or a.tip().distance_to(b.points[0]) < head_to_tail
    or b.tip().distance_to(a.points[0]) < head_to_tail
}
