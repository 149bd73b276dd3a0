// Goes over a game with the solver, and finds where each waiter's outlook dropped.
import ./game { Game, follows }
import ./perfect_play { is_best, worth, worth_of }
import ./renaming { worth_either_way }
import ./service { Service, Swap, Waiter, is_legal, outcome }
import ./solver { Advice }

pub data Review {
  // This is the first waiter's outlook before any swap.
  opening: Int,
  slips: List<Slip>,
  // This has what taking a tip would have cost the rival, by the number of each swap that passed
  // one up.
  tip_costs: Map<Int, Int> = Map(),
}

// The swap that was made at `moment` took its maker's outlook from `before` down to `after`.
pub data Slip { moment: Int, maker: Waiter, before: Int, after: Int, better: Advice }

pub fn Slip.cost(self) -> Int { @before - @after }

pub fn Slip.is_turning_point(self) -> Bool {
  spec is_still_won = @before > 0 and @after > 0
  spec is_still_lost = @before < 0 and @after < 0
  claim if @after < @before { result == not (is_still_won or is_still_lost) }

  @before >= 0 and @after <= 0
}

// Swaps are numbered from 1, as on the order pad.
pub fn Review.slip_on(self, number: Int) -> Slip? {
  @slips.first_where(slip => slip.moment + 1 == number)
}

pub fn Review.cost_to(self, waiter: Waiter) -> Int {
  claim result == total_drop(@slips, waiter)

  @slips.sum(slip => if slip.maker == waiter { slip.cost() } else { 0 })
}

spec fn total_drop(slips: [Slip], waiter: Waiter) -> Int {
  slips.sum(slip => if slip.maker == waiter { slip.before - slip.after } else { 0 })
}

// The final margin, from this waiter's side, if both play their best from here.
spec fn outlook(now: Service, waiter: Waiter) -> Int {
  now.lead(waiter) + if now.turn == waiter { worth(now) } else { -worth(now) }
}

spec fn is_slip(game: Game, moment: Int) -> Bool {
  if not 0 <= moment < game.moments.size - 1 { return false }
  maker = game.moments[moment].turn
  outlook(game.moments[moment + 1], maker) < outlook(game.moments[moment], maker)
}

// It's a slip that was made in this game, and these are its figures. The better swap was legal
// then, and keeps the outlook.
spec fn is_true_slip(game: Game, slip: Slip) -> Bool {
  if not is_slip(game, slip.moment) { return false }
  (before, after) = (game.moments[slip.moment], game.moments[slip.moment + 1])
  slip.maker == before.turn
    and slip.before == outlook(before, slip.maker)
    and slip.after == outlook(after, slip.maker)
    and is_legal(before, slip.better.swap)
    and outlook(outcome(before, slip.better.swap), slip.maker) == slip.before
}

pub fn go_over(game: Game) -> Review {
  spec end = game.moments[game.moments.size - 1]
  claim result.opening == outlook(game.moments[0], :you)

  // Each slip is listed once, in order, and nothing else is.
  claim every slip in result.slips { is_true_slip(game, slip) }
  claim every moment: Int {
    if is_slip(game, moment) {
      any slip in result.slips { slip.moment == moment }
    }
  }

  claim every i in 1..result.slips.size { result.slips[i - 1].moment < result.slips[i].moment }

  // The review adds up.
  claim if end.is_over() {
    result.opening - total_drop(result.slips, :you) + total_drop(result.slips, :rival)
      == end.tips(:you) - end.tips(:rival)
  }

  claim are_tip_costs(game, result.tip_costs)

  var hint = solver.advise(game.moments[0])
  var review = Review { opening: margin(game.moments[0], hint, :you), slips: [] }
  for moment in 0..game.swaps_made() {
    invariant is_advice(game.moments[moment], hint)
    invariant every slip in review.slips { slip.moment < moment and is_true_slip(game, slip) }
    invariant every earlier in 0..moment {
      if is_slip(game, earlier) {
        any slip in review.slips { slip.moment == earlier }
      }
    }

    invariant review.opening - total_drop(review.slips, :you) + total_drop(review.slips, :rival)
      == outlook(game.moments[moment], :you)

    better = hint else panic("a swap was made after service ended")
    hint = solver.advise(game.moments[moment + 1])
    if slip_at(game, moment, better, hint) is some(slip) { review.slips.push(slip) }
  }

  Review { ..review, tip_costs: tip_costs_in(game) }
}

// `better` and `next` are the solver's advice before and after the swap at this moment.
fn slip_at(game: Game, moment: Int, better: Advice, next: Advice?) -> Slip? {
  proved require 0 <= moment < game.swaps_made()
  proved require is_advice(game.moments[moment], better)
    and is_advice(game.moments[moment + 1], next)
  claim (result is not none) == is_slip(game, moment)
  claim if result is some(slip) { slip.moment == moment and is_true_slip(game, slip) }

  // Nobody can do better than their best, so only a slip changes the outlook.
  claim if result is none {
    outlook(game.moments[moment + 1], :you) == outlook(game.moments[moment], :you)
  }

  proof no_swap_gains(game.moments[moment], game.moments[moment + 1])
  maker = game.moments[moment].turn
  before = margin(game.moments[moment], better, maker)
  after = margin(game.moments[moment + 1], next, maker)
  if after < before { Slip { moment, maker, before, after, better } } else { none }
}

proof fn no_swap_gains(before: Service, after: Service) {
  require follows(before, after)
  claim outlook(after, before.turn) <= outlook(before, before.turn)

  swap = after.last_swap else return
  prove outlook(after, before.turn) == before.lead(before.turn) + worth_of(before, swap)
}

spec fn is_advice(now: Service, hint: Advice?) -> Bool {
  advice = hint else return worth(now) == 0
  advice.value == worth(now) and is_best(now, advice.swap)
}

// Works out a waiter's outlook from the solver's advice, of which there's none once service ends.
fn margin(now: Service, hint: Advice?, waiter: Waiter) -> Int {
  proved require is_advice(now, hint)
  claim result == outlook(now, waiter)

  to_come = hint?.value else 0
  now.lead(waiter) + if now.turn == waiter { to_come } else { -to_come }
}

// There's a figure for each swap in which the rival passed up a tip, and for no other.
spec fn are_tip_costs(game: Game, tip_costs: Map<Int, Int>) -> Bool {
  are_all = every number in 1..game.moments.size {
    tip_costs.has(number) == passes_up_a_tip(game, number)
  }

  are_all and every number, cost in tip_costs {
    1 <= number < game.moments.size and is_tip_cost(game.moments[number - 1], cost)
  }
}

spec fn passes_up_a_tip(game: Game, number: Int) -> Bool {
  require 1 <= number < game.moments.size

  before = game.moments[number - 1]
  before.turn == :rival
    and game.moments[number].turn == :you
    and any swap: Swap { earns_a_tip(before, swap) }
}

spec fn earns_a_tip(now: Service, swap: Swap) -> Bool {
  is_legal(now, swap) and now.tips_for(swap) > 0
}

// Some swap that earns a tip lowers its maker's outlook by this much, and none lowers it by less.
spec fn is_tip_cost(now: Service, cost: Int) -> Bool {
  left = worth(now) - cost
  (any swap: Swap { earns_a_tip(now, swap) and worth_of(now, swap) == left }) and every swap: Swap {
    if earns_a_tip(now, swap) { worth_of(now, swap) <= left }
  }
}

fn tip_costs_in(game: Game) -> Map<Int, Int> {
  claim are_tip_costs(game, result)

  var tip_costs = Map<Int, Int>()
  for number in 1..game.moments.size {
    invariant every earlier in 1..game.moments.size {
      tip_costs.has(earlier) == (earlier < number and passes_up_a_tip(game, earlier))
    }

    before = game.moments[number - 1]
    is_handover = before.turn == :rival and game.moments[number].turn == :you
    if is_handover and tip_cost(before) is some(cost) { tip_costs[number] = cost }
  }

  tip_costs
}

// Returns none if no swap would earn a tip.
fn tip_cost(now: Service) -> Int? {
  claim (result is not none) == any swap: Swap { earns_a_tip(now, swap) }
  claim if result is some(cost) { is_tip_cost(now, cost) }

  with_tips = now.legal_swaps().filter(swap => now.tips_for(swap) > 0)
  values = with_tips.map(swap => value_of_taking(now, swap))

  // legal_swaps has each swap just one way round.
  prove every swap: Swap {
    if earns_a_tip(now, swap) { values.has(worth_of(now, swap)) }
  } by {
    worth_either_way(now, swap)
    prove with_tips.has(swap) or with_tips.has(Swap { a: swap.b, b: swap.a })
    cases swap.a < swap.b
  }

  best_with_tip = try values.max()
  advice = solver.advise(now) else panic("service ended with a tip to take")
  advice.value - best_with_tip
}

fn value_of_taking(now: Service, swap: Swap) -> Int {
  proved require earns_a_tip(now, swap)
  claim result == worth_of(now, swap)

  next = now.after(swap) else panic("a legal swap was refused")
  now.tips_for(swap) + (solver.advise(next)?.value else 0)
}
