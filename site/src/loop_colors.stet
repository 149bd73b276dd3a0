// Which color a shut loop has, so that two which lie close together don't look like one.
import ./room { Room, are_adjacent }
import ./service { Service }

// Returns none unless the word is in a shut loop.
pub fn shut_color(now: Service, word: Int) -> Int? {
  shut = now.board.loops().filter(words => not now.is_open(words))
  nth = try shut.find_where(words => words.has(word))
  colors_at(now.room, shut.map(words => now.room.table_of[words[0]]))[nth]
}

// `tables` says where each loop is. The tables take colors 0 and 1 by turns, as on a checkerboard.
// A second loop at a table takes 2 or 3 in the same way, and five words are too few for a third.
fn colors_at(room: Room, tables: [Int]) -> List<Int> {
  require tables.all(table => table >= 0)
  claim result.size == tables.size
  claim every later in 0..tables.size {
    every earlier in 0..later {
      (here, there) = (tables[earlier], tables[later])
      if here == there or are_adjacent(room.columns, here, there) {
        result[earlier] != result[later]
      }
    }
  }

  var colors = List<Int>()
  for nth, table in tables {
    invariant colors.size == nth
    invariant every earlier in 0..nth {
      colors[earlier] % 2 == square(room, tables[earlier])
        and 0 <= colors[earlier] < 2 * tables[..nth].count(other => other == tables[earlier])
    }

    prove every other in tables {
      if are_adjacent(room.columns, other, table) { square(room, other) != square(room, table) }
    } by {
      neighbors_differ(room, other, table)
    }

    colors.push(square(room, table) + 2 * tables[..nth].count(other => other == table))
  }

  colors
}

fn square(room: Room, table: Int) -> Int { (table / room.columns + table % room.columns) % 2 }

proof fn neighbors_differ(room: Room, here: Int, there: Int) {
  require here >= 0 and there >= 0
  claim if room.are_neighbors(here, there) { square(room, here) + square(room, there) == 1 }
}
