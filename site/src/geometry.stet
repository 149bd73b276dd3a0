// Points, boxes and arcs, in the units of the drawing.

pub data Point { x: F64, y: F64 }

pub fn Point.new(x: F64, y: F64) -> Point { Point { x, y } }

pub fn Point.plus(self, other: Point) -> Point { Point(@x + other.x, @y + other.y) }

pub fn Point.distance_to(self, other: Point) -> F64 { (other.x - @x).hypot(other.y - @y) }

pub fn Point.degrees_to(self, other: Point) -> F64 {
  (other.y - @y).atan2(other.x - @x).to_degrees()
}

// Gives the point as SVG writes one.
pub fn Point.text(self) -> Text { "{@x.to_fixed(1)} {@y.to_fixed(1)}" }

pub data Area { center: Point, width: F64, height: F64 }

// Gives how far the area would have to grow on each side to reach a point. It's negative inside.
pub fn Area.gap_to(self, point: Point) -> F64 {
  max((point.x - @center.x).abs() - @width / 2.0, (point.y - @center.y).abs() - @height / 2.0)
}

pub fn Area.is_near(self, point: Point, margin: F64) -> Bool { @gap_to(point) < margin }

// Returns evenly spaced points along part of a circle. It sets off `degrees` to the right of the
// straight line, or to the left if that's negative.
pub fn arc(from: Point, to: Point, degrees: F64, steps: Size) -> List<Point> {
  require degrees != 0.0

  (half_x, half_y) = ((to.x - from.x) / 2.0, (to.y - from.y) / 2.0)
  bend = degrees.to_radians()
  List.filled_by(steps + 1, step => {
    angle = bend * (2.0 * F64(step) / F64(steps) - 1.0)
    along = 1.0 + angle.sin() / bend.sin()
    aside = (angle.cos() - bend.cos()) / bend.sin()
    Point(from.x + half_x * along - half_y * aside, from.y + half_y * along + half_x * aside)
  })
}
