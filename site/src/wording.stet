// Small pieces of English that several parts of the page share.

const table_numbers: List<Text> = ["One", "Two", "Three", "Four", "Five", "Six"]

pub fn table_name(table: Int) -> Text { "Table {table_numbers[table]}" }

pub fn tips(count: Int) -> Text {
  if count == 0 { "no tips" } else { count.with_noun("tip", "tips") }
}

// Gives "a", "a and b" or "a, b and c".
pub fn listed(items: [Text]) -> Text {
  if items.size <= 1 { return items.join("") }
  "{items[..items.size - 1].join(", ")} and {items[items.size - 1]}"
}

pub fn loops(all: [List<Int>]) -> Text {
  lengths = listed(all.map(words => "{words.size}"))
  match all.size {
    0 => "no open loop"
    1 => "a loop of {lengths}"
    else => "loops of {lengths}"
  }
}

// Refers back to loops that have just been named.
pub fn the_loops(all: [List<Int>]) -> Text {
  if all is [words] { "the loop of {words.size}" } else { "the {loops(all)}" }
}

pub fn outlook(margin: Int) -> Text {
  if margin == 0 { return "a draw" }
  if margin > 0 { "a win by {margin}" } else { "a loss by {-margin}" }
}

expect [0, 1, 2].map(tips) == ["no tips", "1 tip", "2 tips"]
expect loops([[4, 5, 6]]) == "a loop of 3"
expect loops([[0, 1], [2, 3], [4, 5, 6]]) == "loops of 2, 2 and 3"
expect the_loops([[4, 5, 6]]) == "the loop of 3"
expect the_loops([[0, 1], [4, 5, 6]]) == "the loops of 2 and 3"
expect [2, 0, -1].map(outlook) == ["a win by 2", "a draw", "a loss by 1"]
