// Goes over a game with the solver, and finds where each waiter's outlook dropped.
import ./game { Game, follows }
import ./perfect_play { is_best, worth, worth_of }
import ./service { Service, Waiter, is_legal, outcome }
import ./solver { Advice }

// `opening` is the first waiter's outlook before any swap.
pub data Review { opening: Int, slips: List<Slip> }

// The swap that was made at `moment` took its maker's outlook from `before` down to `after`.
pub data Slip { moment: Int, maker: Waiter, before: Int, after: Int, better: Advice }

pub fn Slip.cost(self) -> Int { @before - @after }

pub fn Slip.is_turning_point(self) -> Bool {
  spec is_still_won = @before > 0 and @after > 0
  spec is_still_lost = @before < 0 and @after < 0
  claim if @after < @before { result == not (is_still_won or is_still_lost) }

  @before >= 0 and @after <= 0
}

// Swaps are numbered from 1, as on the order pad.
pub fn Review.slip_on(self, number: Int) -> Slip? {
  @slips.first_where(slip => slip.moment + 1 == number)
}

pub fn Review.cost_to(self, waiter: Waiter) -> Int {
  claim result == total_drop(@slips, waiter)

  @slips.sum(slip => if slip.maker == waiter { slip.cost() } else { 0 })
}

spec fn total_drop(slips: [Slip], waiter: Waiter) -> Int {
  slips.sum(slip => if slip.maker == waiter { slip.before - slip.after } else { 0 })
}

// The final margin, from this waiter's side, if both play their best from here.
spec fn outlook(now: Service, waiter: Waiter) -> Int {
  now.lead(waiter) + if now.turn == waiter { worth(now) } else { -worth(now) }
}

spec fn is_slip(game: Game, moment: Int) -> Bool {
  if not 0 <= moment < game.moments.size - 1 { return false }
  maker = game.moments[moment].turn
  outlook(game.moments[moment + 1], maker) < outlook(game.moments[moment], maker)
}

// It's a slip that was made in this game, and these are its figures. The better swap was legal
// then, and keeps the outlook.
spec fn is_true_slip(game: Game, slip: Slip) -> Bool {
  if not is_slip(game, slip.moment) { return false }
  (before, after) = (game.moments[slip.moment], game.moments[slip.moment + 1])
  slip.maker == before.turn
    and slip.before == outlook(before, slip.maker)
    and slip.after == outlook(after, slip.maker)
    and is_legal(before, slip.better.swap)
    and outlook(outcome(before, slip.better.swap), slip.maker) == slip.before
}

pub fn go_over(game: Game) -> Review {
  spec end = game.moments[game.moments.size - 1]
  claim result.opening == outlook(game.moments[0], :you)

  // Each slip is listed once, in order, and nothing else is.
  claim every slip in result.slips { is_true_slip(game, slip) }
  claim every moment: Int {
    if is_slip(game, moment) {
      any slip in result.slips { slip.moment == moment }
    }
  }

  claim every i in 1..result.slips.size { result.slips[i - 1].moment < result.slips[i].moment }

  // The review adds up.
  claim if end.is_over() {
    result.opening - total_drop(result.slips, :you) + total_drop(result.slips, :rival)
      == end.tips(:you) - end.tips(:rival)
  }

  var hint = solver.advise(game.moments[0])
  var review = Review { opening: margin(game.moments[0], hint, :you), slips: [] }
  for moment in 0..game.swaps_made() {
    invariant is_advice(game.moments[moment], hint)
    invariant review.opening == outlook(game.moments[0], :you)
    invariant every slip in review.slips { slip.moment < moment and is_true_slip(game, slip) }
    invariant every earlier in 0..moment {
      if is_slip(game, earlier) {
        any slip in review.slips { slip.moment == earlier }
      }
    }

    invariant review.opening - total_drop(review.slips, :you) + total_drop(review.slips, :rival)
      == outlook(game.moments[moment], :you)

    better = hint else panic("a swap was made after service ended")
    hint = solver.advise(game.moments[moment + 1])
    if slip_at(game, moment, better, hint) is some(slip) { review.slips.push(slip) }
  }

  review
}

// `better` and `next` are the solver's advice before and after the swap at this moment.
fn slip_at(game: Game, moment: Int, better: Advice, next: Advice?) -> Slip? {
  proved require 0 <= moment < game.swaps_made()
  proved require is_advice(game.moments[moment], better)
    and is_advice(game.moments[moment + 1], next)
  claim (result is not none) == is_slip(game, moment)
  claim if result is some(slip) { slip.moment == moment and is_true_slip(game, slip) }

  // Nobody can do better than their best, so only a slip changes the outlook.
  claim if result is none {
    outlook(game.moments[moment + 1], :you) == outlook(game.moments[moment], :you)
  }

  proof no_swap_gains(game.moments[moment], game.moments[moment + 1])
  maker = game.moments[moment].turn
  before = margin(game.moments[moment], better, maker)
  after = margin(game.moments[moment + 1], next, maker)
  if after < before { Slip { moment, maker, before, after, better } } else { none }
}

proof fn no_swap_gains(before: Service, after: Service) {
  require follows(before, after)
  claim outlook(after, before.turn) <= outlook(before, before.turn)

  swap = after.last_swap else return
  prove outlook(after, before.turn) == before.lead(before.turn) + worth_of(before, swap)
}

spec fn is_advice(now: Service, hint: Advice?) -> Bool {
  advice = hint else return worth(now) == 0
  advice.value == worth(now) and is_best(now, advice.swap)
}

// Works out a waiter's outlook from the solver's advice, of which there's none once service ends.
fn margin(now: Service, hint: Advice?, waiter: Waiter) -> Int {
  proved require is_advice(now, hint)
  claim result == outlook(now, waiter)

  to_come = hint?.value else 0
  now.lead(waiter) + if now.turn == waiter { to_come } else { -to_come }
}
