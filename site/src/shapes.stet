// The short text by which the solver remembers a position.
import ./board { is_loop, share_no_word }
import ./perfect_play { worth }
import ./renaming { Names, alike_are_worth_the_same, has_twin, is_marked, renames }
import ./service { Service, is_garbled }

part proofs/shapes

// Each table needs a letter of its own.
pub fn has_few_tables(now: Service) -> Bool { now.room.table_of.all(table => table < 26) }

// The key has the swaps that are left, and the route of each loop, in any order and from any start.
pub spec fn has_shape(now: Service, key: Str) -> Bool {
  opaque

  any loops: List<List<Int>> {
    any routes: List<Text> { is_key(now, loops, routes, key) }
  }
}

spec fn is_key(now: Service, loops: [List<Int>], routes: [Text], key: Str) -> Bool {
  traces(now, loops, routes) and key == "{now.swaps_left} {routes.join(" ")}"
}

// What the solver remembers of one position is true of any other that has its shape.
pub proof fn same_shape_same_worth(one: Service, other: Service, key: Str) {
  require one.room == other.room and has_few_tables(one)
  require has_shape(one, key) and has_shape(other, key)
  claim worth(one) == worth(other)

  prove every loops: List<List<Int>> {
    every routes: List<Text> {
      if is_key(one, loops, routes, key) { worth(one) == worth(other) }
    }
  } by {
    key_decides_worth(one, other, loops, routes, key)
  }
}

// Words at one table are interchangeable, so a position is known by the tables that its loops pass
// through. The two words that were just swapped are capitals, since they can't be swapped back.
pub fn shape(now: Service) -> Text {
  claim has_shape(now, result)

  routes = now.board.loops().map(words => least_rotation(route(now, words)))
  proof sorted_routes_trace(now, now.board.loops(), routes, routes.sorted())
  "{now.swaps_left} {routes.sorted().join(" ")}"
}

fn route(now: Service, words: [Int]) -> Text {
  claim result.bytes == words.map(word => letter(now, word))

  var letters = ""
  for word in words {
    first: u8 = if was_just_swapped(now, word) { 'A' } else { 'a' }
    letters.push(first + u8(now.room.table_of[word]))
  }

  letters
}

// After a swap that restored a word there's nothing to swap back, so that one doesn't count.
fn was_just_swapped(now: Service, word: Int) -> Bool {
  claim result == is_marked(now, word)

  last = now.last_swap else return false
  last.touches(word) and not now.board.is_restored(last.a) and not now.board.is_restored(last.b)
}

// A loop has no first word, so this picks the same one wherever its route began.
fn least_rotation(letters: Str) -> Text {
  claim is_rotation(result, letters)

  var least: Text = letters
  for start in 1..letters.size {
    rotated = letters[start..] + letters[..start]
    if rotated < least { least = rotated }
  }

  least
}
