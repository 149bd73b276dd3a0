// The dining room: a grid of tables, numbered from 0 in reading order, each with a few words.

pub data Room { columns: Int, table_of: List<Int> } where columns > 0

// `sizes` says how many words each table has. The words are numbered table by table.
pub fn Room.new(columns: Int, sizes: [Int]) -> Room {
  var table_of = List<Int>()
  for table, size in sizes { table_of.grow_by(size, table) }
  Room { columns, table_of }
}

pub fn Room.table_count(self) -> Int { (@table_of.last() else -1) + 1 }

pub fn Room.words_at(self, table: Int) -> List<Int> {
  List.filled_by(@table_of.size, word => word).filter(word => @table_of[word] == table)
}

// Tables are neighbors if they're side by side, or one is behind the other.
pub fn Room.are_neighbors(self, table: Int, other: Int) -> Bool {
  claim if table == other { not result }

  rows_apart = (table / @columns - other / @columns).abs()
  columns_apart = (table % @columns - other % @columns).abs()
  rows_apart + columns_apart == 1
}

// Whether two words are at neighboring tables.
pub fn Room.are_in_reach(self, a: Int, b: Int) -> Bool {
  @are_neighbors(@table_of[a], @table_of[b])
}
