// Finds the rival's sacrifices in a game, and puts them in his words. His figures come from
// boards that were really played, except for two: the loop that you could have opened comes from
// trying your other swaps, and the cost of a tip comes from the review's search.
import ./board { is_split, loop_of, same_length_from_any_word }
import ./game { Game, Turn, follows, is_turn, matches_boards, restored_between }
import ./service {
  Service, Swap, are_open_loops, can_open, is_legal, is_newly_restored, opens_none_shorter,
  shows_a_tip, sit_near,
}
import ./wording

part proofs/sacrifice

// `gift` is your turn straight after the sacrifice, and `prize` is his turn after that.
pub data Sacrifice { deed: Deed, reply: Reply, gift: Turn, prize: Turn }

// What he did in the swap that ended his turn. To shut a loop, he passes up a tip too.
pub type Deed = offered | passed_up_tip | shut_loop(Split)

// The lengths of a loop and of its two parts.
pub data Split { whole: Int, shorter: Int, longer: Int }

// What choice you had in the swap that ended your turn.
pub type Reply = passed_up_tip | forced | could_have_opened(shortest: Int)

// Lists the sacrifices that have played out, oldest first.
pub fn find_all(game: Game) -> List<Sacrifice> {
  claim every sacrifice in result { is_truthful(game, sacrifice) }
  claim every sacrifice in result { is_fair(game, sacrifice) }
  claim every sacrifice in result { is_candid(game, sacrifice) }
  claim every sacrifice in result { is_true_of_split(game, sacrifice) }

  // He explains each sacrifice once, and explains nothing else.
  claim every made in result {
    is_sacrifice(game, made.gift.start, made.gift.end, made.prize.end)
  }

  claim every moment: Int {
    if has_sacrifice_at(game, moment) {
      any made in result { made.gift.start == moment }
    }
  }

  claim every i in 1..result.size { result[i - 1].gift.start < result[i].gift.start }

  var found = List<Sacrifice>()
  for moment in 1..game.moments.size {
    invariant every earlier in 1..moment {
      if has_sacrifice_at(game, earlier) {
        any made in found { made.gift.start == earlier }
      }
    }

    if find_at(game, moment) is some(sacrifice) { found.push(sacrifice) }
  }

  found
}

spec fn is_truthful(game: Game, sacrifice: Sacrifice) -> Bool {
  Sacrifice { gift, prize, .. } = sacrifice
  matches_boards(game, gift)
    and matches_boards(game, prize)
    and prize.start == gift.end
    and gift.start > 0
    and game.moments[gift.start - 1].turn == :rival
    and game.moments[gift.start].turn == :you
    and game.moments[prize.start].turn == :rival
}

// What he says of your last swap is true of the board that you made it on.
spec fn is_fair(game: Game, sacrifice: Sacrifice) -> Bool {
  before = game.moments[sacrifice.gift.end - 1]
  opened = sacrifice.prize.open_loops
  match sacrifice.reply {
    :passed_up_tip => before.has_tip_showing()
    :forced => not before.has_tip_showing()
      and (every words in opened { opens_none_shorter(before, words.size) })
    :could_have_opened(shortest) => not before.has_tip_showing()
      and can_open(before, shortest)
      and opens_none_shorter(before, shortest)
      and (any words in opened { shortest < words.size })
  }
}

// He says that he passed up a tip just if a legal swap would have restored a word. His own swap
// restored none.
spec fn is_candid(game: Game, sacrifice: Sacrifice) -> Bool {
  (before, after) = (game.moments[sacrifice.gift.start - 1], game.moments[sacrifice.gift.start])
  had_a_tip = any swap: Swap {
    is_legal(before, swap) and before.board.sounds[swap.a] == swap.b
  }

  took_none = every word in 0..before.board.size() { not is_newly_restored(before, after, word) }
  took_none and (sacrifice.deed != :offered) == had_a_tip
}

// He says that he shut a loop just if he left no tip showing. Your turn was then one swap, which
// earned nothing, so he leaves out no tips of yours.
spec fn is_true_of_split(game: Game, sacrifice: Sacrifice) -> Bool {
  Sacrifice { deed, gift, .. } = sacrifice
  (before, after) = (game.moments[gift.start - 1], game.moments[gift.start])
  :shut_loop(split) = deed else return shows_a_tip(after)
  not shows_a_tip(after)
    and was_split(before, after, split)
    and gift.end == gift.start + 1
    and gift.tips == 0
}

// The last swap cut one loop into two of garbled words, and these are their lengths.
spec fn was_split(before: Service, after: Service, split: Split) -> Bool {
  Swap { a, b } = after.last_swap else return false
  if not is_split(before.board, after.board, a, b) { return false }
  parts = (loop_of(after.board, a).size, loop_of(after.board, b).size)
  split.whole == loop_of(before.board, a).size
    and (parts == (split.shorter, split.longer) or parts == (split.longer, split.shorter))
    and 2 <= split.shorter <= split.longer
    and split.shorter + split.longer == split.whole
}

// Passing up a tip is a sacrifice, whether he leaves you an open loop or none. So is leaving you
// one that buys him more tips from a longer loop. It has played out once your turn and his next
// have both ended.
spec fn is_sacrifice(game: Game, gift: Int, prize: Int, end: Int) -> Bool {
  if gift < 1 or not is_turn(game, gift, prize) or not is_turn(game, prize, end) { return false }
  (before, yours) = (game.moments[gift - 1], game.moments[gift])
  (his, last) = (game.moments[prize], game.moments[end])
  is_handover = before.turn == :rival and yours.turn == :you
  has_played_out =
    his.turn == :rival and (last.turn == :you or every swap: Swap { not is_legal(last, swap) })
  paid_off =
    restored_between(his, last) > restored_between(yours, his) and has_longer_loop(his, yours)
  is_handover and has_played_out and (shows_a_tip(before) or (shows_a_tip(yours) and paid_off))
}

spec fn has_sacrifice_at(game: Game, gift: Int) -> Bool {
  any prize in 0..game.moments.size {
    any end in 0..game.moments.size { is_sacrifice(game, gift, prize, end) }
  }
}

// One of his open loops is longer than all of yours.
spec fn has_longer_loop(his: Service, yours: Service) -> Bool {
  opaque

  any word in 0..his.board.size() {
    every other in 0..yours.board.size() {
      length_on_offer(his, word) > length_on_offer(yours, other)
    }
  }
}

spec fn length_on_offer(now: Service, word: Int) -> Int {
  require now.board.has(word)

  if sit_near(now, word, now.board.sounds[word]) { loop_of(now.board, word).size } else { 0 }
}

fn find_at(game: Game, moment: Int) -> Sacrifice? {
  require 0 < moment < game.moments.size
  claim if result is some(sacrifice) { is_truthful(game, sacrifice) }
  claim if result is some(sacrifice) { is_fair(game, sacrifice) }
  claim if result is some(sacrifice) { is_candid(game, sacrifice) }
  claim if result is some(sacrifice) { is_true_of_split(game, sacrifice) }
  claim if result is some(made) {
    made.gift.start == moment and is_sacrifice(game, moment, made.gift.end, made.prize.end)
  }

  claim if result is none { not has_sacrifice_at(game, moment) }

  before = game.moments[moment - 1]
  if before.turn != :rival or game.moments[moment].turn != :you { return none }
  gift = game.turn_from(moment)
  proof open_loop_shows_a_tip(game.moments[moment], gift.open_loops)
  if game.moments[gift.end].turn != :rival { return none }
  prize = game.turn_from(gift.end)
  is_still_collecting = game.moments[prize.end].turn == :rival and not game.now().is_over()
  if is_still_collecting { return none }

  proof tip_showing_is_on_offer(before)
  proof longer_is_on_board(game, gift, prize)
  proof no_tip_ends_the_turn(game, gift)
  paid_off = prize.tips > gift.tips and longest(prize) > longest(gift)
  deed: Deed = match (before.has_tip_showing(), gift.open_loops.is_empty()) {
    (true, true) => :shut_loop(measure_split(before, game.moments[moment]))
    (true, false) => :passed_up_tip
    (false, false) if paid_off => :offered
    else => return none
  }

  reply = judge_reply(game.moments[gift.end - 1], prize)
  Sacrifice { deed, reply, gift, prize }
}

// While a tip is showing loops can't be joined, so the swap between these moments split one.
fn measure_split(before: Service, after: Service) -> Split {
  proved require follows(before, after) and shows_a_tip(before) and after.turn != before.turn
  claim was_split(before, after, result)

  Swap { a, b } = after.last_swap else panic("a moment has no swap")
  (one, other) = (after.board.loop_from(a).size, after.board.loop_from(b).size)
  Split { whole: before.board.loop_from(a).size, shorter: min(one, other), longer: max(one, other) }
}

fn judge_reply(before: Service, prize: Turn) -> Reply {
  if before.has_tip_showing() { return :passed_up_tip }
  if before.shortest_opening() is some(shortest) and shortest < longest(prize) {
    return :could_have_opened(shortest)
  }

  :forced
}

fn longest(turn: Turn) -> Int { turn.open_loops.map(words => words.size).max() else 0 }

// `tip_cost` is what taking a tip would have cost him, which he only says in a review.
pub fn Sacrifice.explanation(self, tip_cost: Int? = none) -> Text {
  story = "{@offer_sentence()} {@reply_sentence()} {@payoff_sentence()}"
  if tip_cost is some(cost) { "{story} Taking a tip would have cost me {cost}." } else { story }
}

fn Sacrifice.offer_sentence(self) -> Text {
  left = wording.loops(@gift.open_loops)
  deed = match @deed {
    :offered => "offered you {left}"
    :passed_up_tip => "passed up a tip and left you {left}"
    :shut_loop(Split { whole, shorter, longer }) =>
      "passed up a tip and split a loop of {whole} into shut loops of {shorter} and {longer}"
  }

  "On swap {@gift.start} I {deed}."
}

fn Sacrifice.reply_sentence(self) -> Text {
  opened = wording.loops(@prize.open_loops)
  deed = match @reply {
    :passed_up_tip => "left me {opened}"
    :forced => "had to open {opened}"
    :could_have_opened(shortest) =>
      "opened {opened}, though you could have opened a loop of {shortest}"
  }

  if @deed is :shut_loop(_) { return "You then {deed}." }
  link = if @reply == :forced { "but" } else { "and" }
  "You took {wording.tips(@gift.tips)}, {link} then you {deed}."
}

fn Sacrifice.payoff_sentence(self) -> Text {
  if @prize.open_loops.is_empty() { return "Touché." }

  // After he has named a loop that you didn't open, "that" would seem to mean it.
  source = if @reply is :could_have_opened(_) {
    wording.the_loops(@prize.open_loops)
  } else {
    "that"
  }

  "From {source} I took {wording.tips(@prize.tips)}."
}
