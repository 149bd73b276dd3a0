// The review of a finished game: how it could have gone, and each slip.
import ./going_over
import ./narration
import ./order_pad { LookBack }
import ./play
import ./review { Slip }
import ./tonight

pub view ReviewCard() {
  if not going_over.is_open { return }

  // It takes the focus from the button that opened it, which has gone.
  <section class="review" aria-label="Review" tabindex="-1" autofocus>
    <h2>"Going over the game"</h2>
    <p class="summary" role="status">
      if going_over.review is some(ready) {
        {narration.summary(play.opponent, ready)}
      } else {
        <span class="spinner" aria-hidden="true"></span>"Working it out…"
      }
    </p>
    if going_over.review is some(ready) and not ready.slips.is_empty() {
      <ol>
        for slip in ready.slips key slip.moment { <SlipItem slip={slip}/> }
      </ol>
    }
  </section>
}

view SlipItem(slip: Slip) {
  <li class="slip">
    <p>{narration.slip(tonight.evening.menu, play.opponent, play.game, slip)}</p>
    if slip.is_turning_point() { <p class="turning-point">"Turning point."</p> }
    <div class="row">
      <LookBack moment={slip.moment} better_swap={slip.better.swap} class="small">
        "Show the better swap"
      </LookBack>
      <button
        class="small"
        on.click={
          play.play_from(slip.moment)

          // This button goes with the review, and the next swap is made in the room.
          Window.focus("prompt")
        }
      >
        "Play from here"
      </button>
    </div>
  </li>
}
