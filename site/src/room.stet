// The dining room: a grid of tables, numbered from 0 in reading order, each with a few words.

pub type Room { pub readonly columns: Int, pub readonly table_of: List<Int> } where columns > 0
  claim every table in @table_of { table >= 0 }

// `sizes` says how many words each table has. The words are numbered table by table.
pub fn Room.new(columns: Int, sizes: [Int]) -> Room {
  claim result.columns == columns
  claim every table, size in sizes {
    result.table_of.count(other => other == table) == max(size, 0)
  }

  claim every table in result.table_of { table < sizes.size }
  claim every word in 1..result.table_of.size { result.table_of[word - 1] <= result.table_of[word] }

  var table_of = List<Int>()
  for table, size in sizes { table_of.grow_by(size, table) }
  Room { columns, table_of }
}

pub fn Room.table_count(self) -> Int { (@table_of.last() else -1) + 1 }

pub fn Room.words_at(self, table: Int) -> List<Int> {
  List.filled_by(@table_of.size, word => word).filter(word => @table_of[word] == table)
}

pub fn Room.first_word_at(self, table: Int) -> Int {
  @table_of.find(table) else panic("the room has no such table")
}

// Tables are neighbors if they're side by side in a row, or one is straight behind the other.
pub spec fn are_adjacent(columns: Int, table: Int, other: Int) -> Bool {
  opaque

  require columns > 0

  (first, second) = (min(table, other), max(table, other))
  starts_a_row = second % columns == 0
  (second == first + 1 and not starts_a_row) or second == first + columns
}

pub fn Room.are_neighbors(self, table: Int, other: Int) -> Bool {
  require table >= 0 and other >= 0
  claim if table == other { not result }
  claim result == are_adjacent(@columns, table, other)
  claim never panics

  rows_apart = (table / @columns - other / @columns).abs()
  columns_apart = (table % @columns - other % @columns).abs()
  rows_apart + columns_apart == 1
}

// Whether two words are at neighboring tables.
pub fn Room.are_in_reach(self, a: Int, b: Int) -> Bool {
  @are_neighbors(@table_of[a], @table_of[b])
}
