// Finds a spot for a coin on its arrow, clear of the words and of the other coins.
import ./arrows { Arrow }
import ./floor_plan { FloorPlan }
import ./geometry { Point }
import ./service { Service, Swap }

// Two coins' middles have to be this far apart for each to be pressed.
const coin_spacing = 44.0

// This is how far a coin reaches from its middle, with the space around it.
const coin_reach = coin_spacing / 2.0

// A coin's middle stays this far outside every plate, so that it hides no word.
const plate_rim = 4.0

// A coin lies on each arrow that offers a tip, while there's a swap left to take it with.
pub data Coin { from: Int, to: Int, tips: Int, center: Point }

pub fn Coin.swap(self) -> Swap { swap_along(@from, @to) }

// The preview and the order pad quote a swap's words in order, so the one that's restored is first.
fn swap_along(from: Int, to: Int) -> Swap { Swap { a: to, b: from } }

// The two arrows of a pair stand for the same swap, so they share a coin.
pub fn needs_coin(now: Service, arrow: Arrow) -> Bool {
  is_shared = now.board.sounds[arrow.to] == arrow.from and arrow.from < arrow.to
  now.swaps_left > 0 and now.offers_tip(arrow.from) and not is_shared
}

pub fn can_both_be_pressed(a: Point, b: Point) -> Bool { a.distance_to(b) >= coin_spacing }

// This has all that a coin should keep clear of: the plates, the arrows and the coins so far.
pub type Placer { plan: read FloorPlan, arrows: [Arrow], pub readonly coins: List<Coin> }

pub fn Placer.new(plan: FloorPlan, arrows: [Arrow]) -> Placer { Placer { plan, arrows, coins: [] } }

// Counts the spots on an arrow at which a coin would be wholly off the plates.
pub fn Placer.room_on(self, arrow: Arrow) -> Int {
  arrow.points.count(point => @overlap(point) == 0.0)
}

pub fn Placer.has_room(self, arrow: Arrow) -> Bool { not @free_spots(arrow).is_empty() }

// Puts a coin on an arrow that has room for one. `waiting` has the arrows whose coins come later.
pub fn Placer.place(edit self, now: Service, arrow: Arrow, waiting: [Arrow]) {
  center = @best_spot(arrow, waiting)
  tips = now.tips_for(swap_along(arrow.from, arrow.to))
  @coins.push(Coin { from: arrow.from, to: arrow.to, tips, center })
}

// What counts against a spot. Each of these matters more than all of those below it.
data Drawbacks {
  // A coin here would take the last free spot on this many of the arrows that are waiting.
  arrows_blocked: Int,
  overlap: F64,
  is_at_crossing: Bool,
  distance_from_middle: F64,
}

Drawbacks is Ordered

// Returns the arrow's free spot that has the least against it.
fn Placer.best_spot(self, arrow: Arrow, waiting: [Arrow]) -> Point {
  claim any point in arrow.points { identical(point, result) }
  claim every coin in @coins { can_both_be_pressed(coin.center, result) }

  needs = waiting.map(other => @free_spots(other))
  @free_spots(arrow).min_by(point => Drawbacks {
    arrows_blocked: needs.count(spots => not spots.any(spot => can_both_be_pressed(point, spot))),
    overlap: @overlap(point),
    is_at_crossing: @is_at_crossing(point),
    distance_from_middle: point.distance_to(arrow.middle()),
  }) else panic("the arrow has no room for a coin")
}

fn Placer.free_spots(self, arrow: Arrow) -> List<Point> {
  arrow.points.filter(
    point => not @is_on_a_plate(point)
      and @coins.all(coin => can_both_be_pressed(coin.center, point))
  )
}

fn Placer.is_on_a_plate(self, point: Point) -> Bool {
  @plan.plates.any(plate => plate.area.is_near(point, plate_rim))
}

// Gives how far a coin at this point would reach over the plates.
fn Placer.overlap(self, point: Point) -> F64 {
  @plan.plates.sum(plate => max(coin_reach - plate.area.gap_to(point), 0.0))
}

// Nobody could tell which arrow a coin belonged to if it lay here.
fn Placer.is_at_crossing(self, point: Point) -> Bool {
  @arrows.count(arrow => arrow.points.any(other => other.distance_to(point) < coin_reach)) > 1
}
