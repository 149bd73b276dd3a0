// Spooner's turn.
import ./background
import ./looking_back
import ./play

// He's never quicker than this, so that each of his swaps can be followed.
const pace = 1300ms

pub live is_serving = not play.is_over and not play.opponent.people().has(play.now.turn)

task serve {
  run while @is_serving and looking_back.look is none
  restart on play.now

  started = Clock.monotonic()
  advice = await background.advise(play.now) else panic("Spooner has a turn but no swap")
  await sleep(max(pace - (Clock.monotonic() - started), 0s))
  play.make(advice.swap)
}
