import ./helpers { Deal, played, quiet_room, sloppy_game, wandered }
import ./review { go_over }
import ./week { Night }

// The tables have words 0 1, then 2 3 4, and then 5 6.
fn effect_of(swaps: [(Int, Int)]) -> Text {
  start = quiet_room(3, [2, 3, 2], 9)
  (a, b) = swaps[swaps.size - 1]
  effect(played(start, swaps[..swaps.size - 1]), Swap { a, b }, played(start, swaps))
}

expect effect_of([(1, 4)]) == "Joins loops of 2 and 3 into one of 5"
expect effect_of([(1, 4), (0, 2)]) == "Splits a loop of 5 into 3 and 2"
expect effect_of([(1, 4), (0, 4)]) == "Splits a word off a loop of 5"
expect effect_of([(1, 4), (0, 4), (1, 4)]) == "Splits a word off a loop of 4, and shuts the rest"
expect effect_of([(1, 4), (0, 2), (1, 2)]) == "Finishes a loop"

test "a word whose neighbors have all been served says so" {
  now = played(quiet_room(3, [2, 2, 2], 9), [(1, 3), (1, 2), (1, 3)])
  expect (why_stuck(now, 0) else "").starts_with("That table's neighbors have all been served")
}

test "a hint's outlook is that of the waiter whose turn it is, with the tips so far" {
  // On Monday, you take 6 tips and open a loop for the other waiter.
  evening = Night.monday.evening()
  now = played(evening.start, [(10, 14), (11, 14), (12, 15), (12, 13), (12, 14), (4, 6)])
  expect (now.turn, now.tips(:you), now.tips(:rival)) == (:rival, 6, 0)
  (value, outlook) = each((7, "you win by 1."), (6, "you draw."), (5, "you lose by 1."))
  expect hint(evening.menu, now, Advice { swap: Swap { a: 5, b: 7 }, value }).ends_with(outlook)
}

// This rests on how the kitchen shuffles: no loop of its making goes beyond two neighbors.
test "the reason that a word can't be picked is true" (deal: Deal, picks: List<u8>) {
  now = wandered(deal.evening().start, picks)
  if now.is_over() { return }
  garbled = now.board.loops().flat_map(words => words)
  for word in garbled {
    reason = why_stuck(now, word) else ""
    if now.has_tip_showing() {
      is_in_open_loop = now.open_loops().any(words => words.has(word))
      expect reason == if is_in_open_loop { "" } else { excuse(:join_with_tip_showing) }
    } else if garbled.any(other => now.room.are_in_reach(word, other)) {
      expect reason == ""
    } else {
      expect reason.starts_with("That table's neighbors have all been served")
    }
  }
}

fn summary_of(opponent: Opponent, opening: Int, costs: [(Waiter, Int)]) -> Text {
  better = Advice { swap: Swap { a: 0, b: 2 }, value: 0 }
  slips = costs.map(((maker, cost)) => Slip { moment: 0, maker, before: cost, after: 0, better })
  summary(opponent, Review { opening, slips })
}

expect summary_of(:spooner, 4, []) == "With best play you win by 4. You made no slips."
expect summary_of(:spooner, 0, [(:you, 8)]) == "With best play it's a draw. Your 1 slip cost 8."

expect summary_of(:spooner, -1, [(:you, 2), (:you, 3)])
  == "With best play you lose by 1. Your 2 slips cost 5."

expect summary_of(:friend, 1, [(:rival, 2), (:you, 1), (:rival, 4)])
  == "With best play Blue wins by 1. Blue's 1 slip cost 1. Red's 2 slips cost 6."

expect summary_of(:friend, -2, [])
  == "With best play Blue loses by 2. Blue made no slips. Red made no slips."

test "each word that a slip quotes was on a plate then, and its numbers are the slip's" {
  set_time_limit(120s)
  evening = each(Night.all).evening()
  game = sloppy_game(evening.start, :friend, 3)
  slips = go_over(game).slips
  expect not slips.is_empty()
  for made in slips {
    (before, after) = (game.moments[made.moment], game.moments[made.moment + 1])
    words = evening.menu.words
    plates =
      List.filled_by(words.size, at => words[before.board.sounds[at]].sound + words[at].ending)
    said = slip(evening.menu, :friend, game, made).replace("“", "|").replace("”", "|")
    pieces = said.split('|').list()
    named = [1, 3, 5, 7].map(at => plates.find(pieces[at]) else panic("no plate had {pieces[at]}"))
    expect before.after(Swap { a: named[0], b: named[1] }) == after
    expect Swap { a: named[2], b: named[3] } == made.better.swap

    name = if before.turn == :you { "Blue" } else { "Red" }
    expect pieces[0] == "On swap {evening.start.swaps_left - after.swaps_left} {name} swapped "
    (was, became) = (wording.outlook(made.before), wording.outlook(made.after))
    expect pieces[4] == ", and went from {was} to {became}. Better was "
  }
}
