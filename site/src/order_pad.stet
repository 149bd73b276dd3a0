// The record of the evening: every swap, and what Spooner has to say about his sacrifices.
import ./going_over
import ./looking_back { Look }
import ./narration
import ./opponent { waiter_name }
import ./play
import ./sacrifice
import ./service { Swap }
import ./tonight

pub view OrderPad() {
  <section class="order-pad" class.reviewed={going_over.review is not none} aria-label="Order pad">
    <h2>"Order pad"</h2>
    if play.game.swaps_made() == 0 {
      <p>"Each swap is written here. Press one to see the room as it was."</p>
    }
    <ol follow={play.game.swaps_made()}>
      for number in 1..=play.game.swaps_made() { <SwapLine number={number}/> }
    </ol>
  </section>
}

view SwapLine(number: Int) {
  after = play.game.moments.get(number) else return
  swap = after.last_swap else panic("a moment has no swap")
  before = play.game.moments[number - 1]

  <li class="by-{before.turn.name}">
    <LookBack moment={number} class="plain line">
      <span class="count">"{number}"</span>
      <span>
        <b>{waiter_name(play.opponent, before.turn)}</b>
        " made {narration.both_words(tonight.evening.menu, after, swap)}"
        <small>{narration.effect(before, swap, after)}</small>
        if going_over.review?.slip_on(number) is some(slip) {
          <b class="cost">"Cost {slip.cost()}"</b>
        }
      </span>
      if before.tips_for(swap) > 0 { <b class="earned">"+{before.tips_for(swap)}"</b> }
    </LookBack>
  </li>
}

pub view Sacrifices() {
  live found = if play.opponent == :spooner { sacrifice.find_all(play.game) } else { [] }

  if not @found.is_empty() {
    <section class="sacrifices" aria-label="Spooner explains" follow={@found.size}>
      <h2>"Spooner explains"</h2>
      for made in @found key made.gift.start {
        <blockquote>
          {made.explanation(tip_cost: going_over.review?.tip_costs.get(made.gift.start))}
        </blockquote>
        <div class="row">
          <LookBack moment={made.gift.start} class="small">
            if made.deed is :shut_loop(_) { "Show the split" } else { "Show the gift" }
          </LookBack>
          <LookBack moment={made.prize.start} class="small">"Show the prize"</LookBack>
        </div>
      }
    </section>
  }
}

// This button shows the room as it was at some moment, and a second press comes back.
pub view LookBack(moment: Int, better_swap: Swap? = none, children: view(), ...button) {
  live look = Look { moment, better_swap }
  live is_shown = looking_back.look == @look

  <button
    aria-pressed={@is_shown}
    on.click={
      if @is_shown { play.dismiss_all() } else { looking_back.show(@look) }

      // On a phone, the room is a long way above this button.
      Window.scroll_into_view("prompt")
    }
    ...
  >
    children()
  </button>
}
