// Choosing an evening, and the card that introduces it and then gives its result.
import icons { Icon }
import ./going_over
import ./leaving
import ./narration
import ./opponent { verdict }
import ./play
import ./progress
import ./tonight
import ./week { Night }

pub view Calendar() {
  <div class="segmented calendar" role="group" aria-label="Evening">
    for night in Night.all {
      mark = progress.mark_for(night)
      <button
        aria-label={if mark is some(earned) { "{night.title}, {earned.name}" } else { night.title }}
        aria-pressed={tonight.occasion == :night(night)}
        on.click={leaving.choose(:evening(:night(night)))}
      >
        {night.title[..3]}
        if mark is some(earned) {
          <Icon
            class="mark {earned.name}"
            name={if earned == :starred { icons.star } else { icons.check }}
          />
        }
      </button>
    }
    <button
      aria-pressed={tonight.occasion == :pot_luck}
      aria-busy={tonight.is_cooking}
      on.click={leaving.choose(:evening(:pot_luck))}
    >
      "Pot luck"
    </button>
  </div>
}

pub view EveningCard() {
  <section class="evening" class.result={play.is_over}>
    if play.is_over {
      <Result/>
    } else if tonight.occasion is :night(night) {
      <h2>"{night.title} night"</h2>
      <p>{night.lesson}</p>
    } else {
      <h2>"Pot luck"</h2>
      <p>"It's a new room every time, and there's always a way for the first waiter to win."</p>
    }
  </section>
}

view Result() {
  live is_done_here = play.opponent == :friend or play.now.leader() == :you

  <h2>{verdict(play.opponent, play.now)}</h2>
  <p>{narration.leftovers(tonight.evening.menu, play.now)}</p>
  if not @is_done_here {
    <button class="primary" on.click={play.start_over()}>"Try again"</button>
  } else if tonight.occasion.next() is :night(next) {
    <button class="primary" on.click={leaving.choose(:evening(:night(next)))}>
      "On to {next.title}"
    </button>
  } else {
    <button class="primary" on.click={leaving.choose(:evening(:pot_luck))}>
      "Deal a pot luck"
    </button>
  }
  if not going_over.is_open {
    <button on.click={going_over.open()}>"Go over the game"</button>
  }
}
