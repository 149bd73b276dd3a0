// Where the tables and their plates go in the drawing.
import ./geometry { Area, Point }
import ./menu { Menu, Word }
import ./service { Service }

// Each table stands in the middle of a cell of this size.
const cell_width = 350.0
const cell_height = 336.0

pub const table_radius = 144.0
pub const plate_height = 48.0

// An order can make a word of 18 letters, which is narrowed to fit. The kitchen's words never are.
const widest_beside_another = 131.0
const widest_alone = 180.0

pub data Plate { area: Area, word: Word, table: Int, sound_width: F64, ending_width: F64 }

pub data FloorPlan { width: F64, height: F64, tables: List<Point>, plates: List<Plate> }

// On an upright screen, the room's rows are drawn as columns, which keeps the same neighbors.
pub fn FloorPlan.new(menu: Menu, now: Service, is_upright: Bool) -> FloorPlan {
  room = now.room
  var tables = List<Point>(), plates = List<Plate>(), width = 0.0, height = 0.0
  for table in 0..room.table_count() {
    (row, column) = (F64(table / room.columns), F64(table % room.columns))
    (across, down) = if is_upright { (row, column) } else { (column, row) }
    center = Point((across + 0.5) * cell_width, (down + 0.5) * cell_height)
    tables.push(center)
    width = max(width, (across + 1.0) * cell_width)
    height = max(height, (down + 1.0) * cell_height)

    words = room.words_at(table)
    for i, place in places(words.size) {
      widest = if place.x == 0.0 { widest_alone } else { widest_beside_another }
      plates.push(plate_for(menu.as_served(now.board, words[i]), table, center.plus(place), widest))
    }
  }

  FloorPlan { width, height, tables, plates }
}

pub fn FloorPlan.floor(self) -> Area {
  Area { center: Point(@width / 2.0, @height / 2.0), width: @width, height: @height }
}

// These are measured from the middle of the table, and are in reading order.
fn places(count: Int) -> List<Point> {
  match count {
    2 => [Point(0.0, -84.0), Point(0.0, 84.0)]
    3 => [Point(0.0, -92.0)] + pair(82.0, 64.0)
    4 => pair(82.0, -68.0) + pair(82.0, 68.0)
    else => [Point(0.0, -124.0)] + pair(90.0, -44.0) + pair(82.0, 76.0)
  }
}

fn pair(x: F64, y: F64) -> List<Point> { [Point(-x, y), Point(x, y)] }

fn plate_for(word: Word, table: Int, center: Point, widest: F64) -> Plate {
  scale = min(widest / text_width(word.text()), 1.0)
  (sound_width, ending_width) = (scale * text_width(word.sound), scale * text_width(word.ending))
  width = max(sound_width + ending_width + 34.0, 88.0)
  Plate {
    area: Area { center, width, height: plate_height },
    word,
    table,
    sound_width,
    ending_width,
  }
}

// Returns the point where a plate's sound meets its ending.
pub fn Plate.seam(self) -> Point {
  @area.center.plus(Point((@sound_width - @ending_width) / 2.0, 0.0))
}

// The drawing fits each piece of text to this width, so it lines up in any font.
fn text_width(text: Str) -> F64 { text.bytes.sum(letter_width) }

table letter_width(letter: u8) -> F64 {
  'i' or 'l'                      => 7.5
  'f' or 'j' or 't'               => 9.0
  'c' or 'e' or 'r' or 's' or 'z' => 11.0
  'm' or 'w'                      => 20.0
  else                            => 13.5
}
