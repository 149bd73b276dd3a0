// Lemmas that tie what `find_at` works out to the boards.
part of sacrifice

proof fn tip_showing_is_on_offer(now: Service) {
  require now.swaps_left > 0
  claim shows_a_tip(now)
    == any swap: Swap { is_legal(now, swap) and now.board.sounds[swap.a] == swap.b }
}

proof fn open_loop_shows_a_tip(now: Service, loops: [List<Int>]) {
  require are_open_loops(now, loops)
  claim shows_a_tip(now) == (loops.size > 0)
}

// With no tip showing, no swap can restore a word.
proof fn no_tip_ends_the_turn(game: Game, turn: Turn) {
  require matches_boards(game, turn) and turn.start < turn.end
  claim shows_a_tip(game.moments[turn.start]) or (turn.end == turn.start + 1 and turn.tips == 0)

  (first, next) = (game.moments[turn.start], game.moments[turn.start + 1])
  if shows_a_tip(first) { return }
  prove follows(first, next)
  prove every word in 0..first.board.size() { not is_newly_restored(first, next, word) }
}

proof fn longer_is_on_board(game: Game, gift: Turn, prize: Turn) {
  require matches_boards(game, gift) and matches_boards(game, prize)
  claim (longest(prize) > longest(gift))
    == has_longer_loop(game.moments[prize.start], game.moments[gift.start])

  longest_is_on_board(game, gift)
  longest_is_on_board(game, prize)
}

proof fn longest_is_on_board(game: Game, turn: Turn) {
  require matches_boards(game, turn)

  spec now = game.moments[turn.start]
  claim every word in 0..now.board.size() { length_on_offer(now, word) <= longest(turn) }
  claim longest(turn) == 0
    or any word in 0..now.board.size() { length_on_offer(now, word) == longest(turn) }

  prove every words in turn.open_loops {
    every word in words { loop_of(now.board, word).size == words.size }
  } by {
    same_length_from_any_word(now.board, words, word)
  }

  prove every words in turn.open_loops { words.size <= longest(turn) }
  prove every word in 0..now.board.size() {
    if sit_near(now, word, now.board.sounds[word]) {
      loop_of(now.board, word).size <= longest(turn)
    }
  } by {
    prove now.offers_tip(word)
  }

  words = turn.open_loops.first_where(open => open.size == longest(turn)) else return
  word = words.first_where(one => sit_near(now, one, now.board.sounds[one])) else return
  prove length_on_offer(now, word) == words.size
}
