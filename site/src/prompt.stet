// The line above the dining room, which says what to do next or what a swap would do.
import ./hints
import ./looking_back
import ./narration
import ./opponent { verdict, waiter_name }
import ./picking
import ./play
import ./spooner
import ./tonight

pub view Prompt() {
  live preview =
    picking.swap_in_mind.map(swap => narration.preview(tonight.evening.menu, play.now, swap))

  <p
    id="prompt"
    class="prompt"
    role="status"
    tabindex="-1"
    class.complaint={@preview is none and picking.complaint is not none}
  >
    if looking_back.look?.moment is some(moment) {
      if moment == 0 {
        "This is the room before the first swap. "
      } else {
        "This is the room after swap {moment}. "
      }
      <button class="small primary" on.click={play.dismiss_all()}>"Back to the game"</button>
    } else {
      {@preview else picking.complaint else next_step()}
    }
  </p>
}

fn next_step() -> Text {
  (menu, now) = (tonight.evening.menu, play.now)
  if play.is_over {
    return "{narration.why_over(now)} {verdict(play.opponent, now)}."
  }

  if spooner.is_serving { return "Monsieur Spooner is serving…" }
  if hints.advice is some(advice) { return narration.hint(menu, now, advice) }
  if picking.picked is some(word) {
    return "Swap {narration.quoted(menu, now, word)} with one of the ringed words."
  }

  if play.opponent == :spooner { return instructions() }
  "{waiter_name(:friend, now.turn)}'s turn. {instructions()}"
}

fn instructions() -> Text {
  if play.game.swaps_made() == 0 {
    "Each arrow shows where a sound belongs. Press a coin to send one home, or pick two words to swap."
  } else if play.now.has_tip_showing() {
    "Press a coin to send a sound home for a tip, or pick two words to split the loop another way."
  } else {
    "No tip is showing. Pick two words at neighboring tables, and open a loop for the other waiter."
  }
}
