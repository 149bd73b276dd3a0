// Puts swaps, the reasons for refusing them, and the review of a game into words.
import ./game { Game }
import ./menu { Menu }
import ./opponent { Opponent, waiter_name }
import ./review { Review, Slip }
import ./service { Service, Swap, SwapRefusal, Waiter }
import ./solver { Advice }
import ./wording

pub fn quoted(menu: Menu, now: Service, word: Int) -> Text {
  "“{menu.as_served(now.board, word).text()}”"
}

pub fn both_words(menu: Menu, now: Service, swap: Swap) -> Text {
  "{quoted(menu, now, swap.a)} and {quoted(menu, now, swap.b)}"
}

// Says what a swap does to the loops.
pub fn effect(before: Service, swap: Swap, after: Service) -> Text {
  (was_a, was_b) = (before.board.loop_from(swap.a), before.board.loop_from(swap.b))
  (now_a, now_b) = (after.board.loop_from(swap.a), after.board.loop_from(swap.b))
  match before.tips_for(swap) {
    2 => "Finishes a loop"
    1 if after.is_open(now_a) or after.is_open(now_b) => "Splits a word off a loop of {was_a.size}"
    1 => "Splits a word off a loop of {was_a.size}, and shuts the rest"
    _ if was_a.has(swap.b) => "Splits a loop of {was_a.size} into {now_a.size} and {now_b.size}"
    else => "Joins loops of {was_a.size} and {was_b.size} into one of {now_a.size}"
  }
}

// Says what a legal swap would do.
pub fn preview(menu: Menu, now: Service, swap: Swap) -> Text {
  after = now.after(swap) else panic("only a legal swap has a preview")
  tips = now.tips_for(swap)
  reward = if tips == 0 { "No tip, so your turn ends" } else { "Earns {wording.tips(tips)}" }
  "Makes {both_words(menu, after, swap)}. {effect(now, swap, after)}. {reward}."
}

pub fn hint(menu: Menu, now: Service, advice: Advice) -> Text {
  margin = now.lead(now.turn) + advice.value
  outlook = if margin > 0 {
    "win by {margin}"
  } else if margin < 0 {
    "lose by {-margin}"
  } else {
    "draw"
  }

  "Try {both_words(menu, now, advice.swap)}. If you both play your best from here, you {outlook}."
}

pub fn why_over(end: Service) -> Text {
  if end.board.loops().is_empty() { return "Every table is served." }
  if end.swaps_left == 0 { return "The swaps have run out." }
  "The garbled words that remain have no neighbors left to swap with."
}

// Says what the tables that were never served had to eat.
pub fn leftovers(menu: Menu, end: Service) -> Text {
  var sentences = List<Text>()
  for table in 0..end.room.table_count() {
    if end.is_served(table) { continue }
    dish = end.room.words_at(table).map(word => menu.as_served(end.board, word).text()).join(" ")
    sentences.push("{wording.table_name(table)} got “{dish}.”")
  }

  if sentences.is_empty() {
    "Everyone got what they ordered, even Table Two."
  } else {
    sentences.join(" ")
  }
}

pub fn excuse(refusal: SwapRefusal) -> Text {
  match refusal {
    :no_swaps_left => "There are no swaps left."
    :no_such_word => "That isn't on the menu."
    :restored_word => "That word is right now, and it stays that way."
    :not_neighbors => "A swap has to be between two tables that a carpet joins."
    :straight_back => "Those two were just swapped, and can't be swapped straight back."
    :join_with_tip_showing => "While a tip is showing, both words have to be in the same open loop."
  }
}

// Says why a word can't be swapped with any other, or returns none if it can.
pub fn why_stuck(now: Service, word: Int) -> Text? {
  if now.legal_swaps().any(swap => swap.touches(word)) { return none }
  if now.board.is_restored(word) { return excuse(:restored_word) }
  if now.has_tip_showing() { return excuse(:join_with_tip_showing) }
  "That table's neighbors have all been served, so there's nobody left to swap with."
}

// Gives the first waiter's opening outlook, and what each person's slips cost.
pub fn summary(opponent: Opponent, review: Review) -> Text {
  tallies = opponent.people().map(waiter => tally(opponent, review, waiter))
  "With best play {best_result(opponent, review.opening)}. {tallies.join(" ")}"
}

fn best_result(opponent: Opponent, margin: Int) -> Text {
  if margin == 0 { return "it's a draw" }
  subject = match (opponent, margin > 0) {
    (:spooner, true) => "you win"
    (:spooner, false) => "you lose"
    (:friend, true) => "Blue wins"
    (:friend, false) => "Blue loses"
  }

  "{subject} by {margin.abs()}"
}

fn tally(opponent: Opponent, review: Review, waiter: Waiter) -> Text {
  name = waiter_name(opponent, waiter)
  count = review.slips.count(slip => slip.maker == waiter)
  if count == 0 { return "{name} made no slips." }
  whose = if opponent == :spooner { "Your" } else { "{name}'s" }
  "{whose} {count.with_noun("slip", "slips")} cost {review.cost_to(waiter)}."
}

// All four words read as they did just before the slip.
pub fn slip(menu: Menu, opponent: Opponent, game: Game, made: Slip) -> Text {
  (before, number) = (game.moments[made.moment], made.moment + 1)
  swap = game.moments[number].last_swap else panic("a moment has no swap")
  name = if (opponent, made.maker) is (:spooner, :you) {
    "you"
  } else {
    waiter_name(opponent, made.maker)
  }

  "On swap {number} {name} swapped {both_words(menu, before, swap)}, "
    + "and went from {wording.outlook(made.before)} to {wording.outlook(made.after)}. "
    + "Better was {both_words(menu, before, made.better.swap)}."
}
