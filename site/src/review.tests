import ./helpers { game_of, quiet_room, sloppy_game }
import ./kitchen
import ./loop_game { Referee }
import ./opponent { Opponent }
import ./sacrifice
import ./service { Swap }
import ./week { Night }

test "a turning point is a change among win, draw and loss" {
  (before, after, is_turning) =
    each((4, 1, false), (1, 0, true), (1, -1, true), (0, -1, true), (-1, -3, false))
  better = Advice { swap: Swap { a: 0, b: 2 }, value: 0 }
  expect Slip { moment: 0, maker: :you, before, after, better }.is_turning_point() == is_turning
}

test "taking four tips that should have been handed back is the one slip, and the rival's" {
  // You open the loop of 4. He takes it, and has to open the loop of 8.
  opening = [(1, 3), (1, 2), (0, 3), (1, 3), (7, 11)]
  var game = game_of(quiet_room(2, [2, 2, 4, 4], 12), opening)
  while solver.advise(game.now()) is some(advice) { expect game.play(advice.swap) }

  review = go_over(game)
  better = Advice { swap: Swap { a: 0, b: 2 }, value: 4 }
  expect review.opening == -4 and game.now().lead(:you) == 4
  expect review.slips == [Slip { moment: 1, maker: :rival, before: 4, after: -4, better }]
  expect (review.cost_to(:you), review.cost_to(:rival)) == (0, 8)
}

// Works out the slips again, from the rules in README.md and with a second version of the game.
fn referee_a_review(game: Game) {
  review = go_over(game)
  var referee = Referee(game.now().room.columns), expected = List<Slip>()
  for moment, now in game.moments[..game.swaps_made()] {
    before = referee.outlook(now, now.turn)
    after = referee.outlook(game.moments[moment + 1], now.turn)
    if after >= before { continue }
    better = solver.advise(now) else panic("Hint has nothing to show")
    instead = now.after(better.swap) else panic("the better swap is illegal")
    expect referee.outlook(instead, now.turn) == before
    expected.push(Slip { moment, maker: now.turn, before, after, better })
  }

  expect review.opening == referee.outlook(game.moments[0], :you) and review.slips == expected
  expect review.opening - review.cost_to(:you) + review.cost_to(:rival) == game.now().lead(:you)
}

test "a review of each night matches a second version of the game" {
  set_time_limit(120s)
  referee_a_review(sloppy_game(each(Night.all).evening().start, each(Opponent.all), each(1, 2)))
}

test "a review of a pot luck matches a second version of the game" {
  set_time_limit(120s)
  seed = each(0..4)
  referee_a_review(sloppy_game(kitchen.pot_luck(seed).start, each(Opponent.all), seed))
}

test "Spooner gives the cost of a tip just when he passed one up, and a second version agrees" {
  set_time_limit(120s)
  var deeds = List<sacrifice.Deed>()
  for night in Night.all {
    var referee = Referee(night.evening().start.room.columns)
    for seed in 0..6 {
      game = sloppy_game(night.evening().start, :spooner, seed)
      review = go_over(game)
      expect review.cost_to(:rival) == 0
      for made in sacrifice.find_all(game) {
        deeds.push(made.deed)
        before = game.moments[made.gift.start - 1]
        outcomes = before.legal_swaps().filter_map(swap => before.after(swap))
        tipped = outcomes.filter(after => after.tips(:rival) > before.tips(:rival))
        var ending = ""
        if tipped.map(after => referee.outlook(after, :rival)).max() is some(best) {
          tip_cost = referee.outlook(game.moments[made.gift.start], :rival) - best
          expect tip_cost > 0
          ending = " Taking a tip would have cost me {tip_cost}."
        }

        said = made.explanation(tip_cost: review.tip_costs.get(made.gift.start))
        expect said == made.explanation() + ending
      }
    }
  }

  expect deeds.has(:offered)
    and deeds.has(:passed_up_tip)
    and deeds.any(deed => deed is :shut_loop(_))
}
