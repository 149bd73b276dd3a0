// Lemmas that get from two equal shapes to a renaming of one position's words as the other's.
part of shapes

spec fn letter(now: Service, word: Int) -> u8 {
  if not 0 <= word < now.room.table_of.size { return 0 }
  first: u8 = if is_marked(now, word) { 'A' } else { 'a' }
  u8.wrap(first + now.room.table_of[word])
}

spec fn is_rotation(turned: [u8], letters: [u8]) -> Bool {
  any start in 0..=letters.size { turned == letters[start..] + letters[..start] }
}

// Each garbled word is in just one of these loops, and no other word is in any.
spec fn are_all_loops(now: Service, loops: [List<Int>]) -> Bool {
  are_real = every words in loops { is_loop(now.board, words) and words.size >= 2 }
  are_all = every word in 0..now.board.size() {
    not is_garbled(now, word) or any words in loops { words.has(word) }
  }

  are_real and are_all and share_no_word(loops)
}

spec fn spells(now: Service, words: [Int], letters: [u8]) -> Bool {
  letters.size == words.size and every i in 0..words.size { letters[i] == letter(now, words[i]) }
}

spec fn spell_all(now: Service, loops: [List<Int>], routes: [Text]) -> Bool {
  routes.size == loops.size and every i in 0..loops.size { spells(now, loops[i], routes[i]) }
}

spec fn traces(now: Service, loops: [List<Int>], routes: [Text]) -> Bool {
  opaque

  are_all_loops(now, loops) and spell_all(now, loops, routes)
}

// Turning and sorting the routes is matched by turning and sorting the loops.
proof fn sorted_routes_trace(now: Service, loops: [List<Int>], routes: [Text], sorted: List<Text>) {
  require are_all_loops(now, loops) and routes.size == loops.size and is_permutation(routes, sorted)
  require every i in 0..loops.size {
    is_rotation(routes[i], loops[i].map(word => letter(now, word)))
  }

  claim any traced: List<List<Int>> { traces(now, traced, sorted) }

  turned = all_turned(now, loops, routes)
  prove are_all_loops(now, turned)
  ordered = reordered(now, turned, routes, sorted)
  prove spell_all(now, ordered, sorted)
  prove is_permutation(ordered, turned)
  prove are_all_loops(now, ordered) by { any_order_will_do(now, turned, ordered) }
  prove traces(now, ordered, sorted)
}

proof fn any_order_will_do(now: Service, loops: [List<Int>], ordered: [List<Int>]) {
  require are_all_loops(now, loops) and is_permutation(ordered, loops)
  claim are_all_loops(now, ordered)
}

spec fn have_same_words(one: [Int], other: [Int]) -> Bool {
  one.size == other.size and every word: Int { one.has(word) == other.has(word) }
}

spec fn all_turned(now: Service, loops: [List<Int>], routes: [Text]) -> [List<Int>] {
  opaque

  require routes.size == loops.size and every words in loops { is_loop(now.board, words) }
  require every i in 0..loops.size {
    is_rotation(routes[i], loops[i].map(word => letter(now, word)))
  }

  claim spell_all(now, result, routes)
  claim every i in 0..loops.size {
    is_loop(now.board, result[i]) and have_same_words(result[i], loops[i])
  }

  range_list(0, loops.size).map(i => turned_to(now, loops[i], routes[i]))
}

// The same loop, from the word at which these letters start.
spec fn turned_to(now: Service, words: [Int], wanted: [u8]) -> [Int] {
  opaque

  require is_loop(now.board, words) and is_rotation(wanted, words.map(word => letter(now, word)))
  claim spells(now, result, wanted)
  claim is_loop(now.board, result)
  claim have_same_words(result, words)

  letters = words.map(word => letter(now, word))
  start =
    range_list(0, words.size + 1).first_where(at => wanted == letters[at..] + letters[..at]) else 0
  words[start..] + words[..start]
}

spec fn reordered(now: Service, loops: [List<Int>], routes: [Text], wanted: [Text]) -> [List<Int>] {
  opaque

  require spell_all(now, loops, routes) and is_permutation(routes, wanted)
  claim is_permutation(result, loops)
  claim spell_all(now, result, wanted)
  decreases wanted.size

  if wanted.size == 0 { return [] }
  at = routes.find(wanted[0]) else 0
  [loops[at]] + reordered(now, loops.without(at), routes.without(at), wanted[1..])
}

spec fn are_plain(routes: [Text]) -> Bool {
  every letters in routes { letters.size > 0 and not letters.bytes.has(' ') }
}

proof fn routes_are_plain(now: Service, loops: [List<Int>], routes: [Text]) {
  require traces(now, loops, routes) and has_few_tables(now)
  claim are_plain(routes)
}

proof fn key_reads_back(swaps: Size, routes: [Text], other_swaps: Size, others: [Text]) {
  require are_plain(routes) and are_plain(others)
  require "{swaps} {routes.join(" ")}" == "{other_swaps} {others.join(" ")}"
  claim swaps == other_swaps and routes == others
}

// Gives each word in `loops` the name that's in its place in `twins`.
spec fn pairing(now: Service, loops: [List<Int>], twins: [List<Int>]) -> Names {
  opaque

  require are_all_loops(now, loops)
  require twins.size == loops.size and every i in 0..loops.size { twins[i].size == loops[i].size }
  claim result.of.size == now.board.size()
  claim every i in 0..loops.size {
    every at in 0..loops[i].size { result.of[loops[i][at]] == twins[i][at] }
  }

  Names { of: range_list(0, now.board.size()).map(word => in_same_place(loops, twins, word)) }
}

spec fn in_same_place(loops: [List<Int>], twins: [List<Int>], word: Int) -> Int {
  require twins.size == loops.size and every i in 0..loops.size { twins[i].size == loops[i].size }

  i = loops.find_where(words => words.has(word)) else return word
  at = loops[i].find(word) else return word
  twins[i][at]
}

proof fn same_routes_rename(
  one: Service,
  other: Service,
  loops: [List<Int>],
  twins: [List<Int>],
  routes: [Text],
) {
  require traces(one, loops, routes) and traces(other, twins, routes)
  require one.room == other.room and has_few_tables(one)

  spec there = pairing(one, loops, twins)
  spec back = pairing(other, twins, loops)
  claim renames(one, other, there, back)

  prove every i in 0..loops.size {
    every at in 0..loops[i].size { has_twin(one, other, there, back, loops[i][at]) }
  } by {
    next = if at + 1 < loops[i].size { at + 1 } else { 0 }
    prove spells(one, loops[i], routes[i]) and spells(other, twins[i], routes[i])
    prove is_loop(one.board, loops[i]) and is_loop(other.board, twins[i])
    prove one.board.sounds[loops[i][at]] == loops[i][next]
    prove other.board.sounds[twins[i][at]] == twins[i][next]
    prove letter(one, loops[i][at]) == letter(other, twins[i][at])
  }
}

proof fn key_decides_worth(
  one: Service,
  other: Service,
  loops: [List<Int>],
  routes: [Text],
  key: Str,
) {
  require one.room == other.room and has_few_tables(one)
  require is_key(one, loops, routes, key) and has_shape(other, key)
  claim worth(one) == worth(other)

  prove every twins: List<List<Int>> {
    every others: List<Text> {
      if is_key(other, twins, others, key) { worth(one) == worth(other) }
    }
  } by {
    routes_are_plain(one, loops, routes)
    routes_are_plain(other, twins, others)
    key_reads_back(one.swaps_left, routes, other.swaps_left, others)
    same_routes_rename(one, other, loops, twins, routes)
    same_routes_rename(other, one, twins, loops, routes)
    alike_are_worth_the_same(one, other, pairing(one, loops, twins), pairing(other, twins, loops))
  }
}
