import ./dining_room { DiningRoom }
import ./narration
import ./play
import ./scoreboard { LoopList, Scoreboard }

view Page() {
  <div class="bistro dark" on.keydown.escape={play.put_down()}>
    <header>
      <h1><span>"Ch"</span>"ork " <span>"P"</span>"ops " <small>"for Table Two"</small></h1>
    </header>
    <main>
      <div class="floor-side">
        <Prompt/>
        <DiningRoom menu={play.evening.menu} now={play.now}/>
        <LoopList now={play.now}/>
      </div>
      <div class="desk">
        <div class="score"><Scoreboard now={play.now} supply={play.evening.start.swaps_left}/></div>
      </div>
    </main>
  </div>
}

view Prompt() {
  <p
    class="prompt"
    role="status"
    class.complaint={play.preview is none and play.complaint is not none}
  >
    {play.preview else play.complaint else next_step()}
  </p>
}

fn next_step() -> Text {
  if play.is_over { return "Service is over." }
  if play.picked is some(word) {
    return "Swap {narration.quoted(play.evening.menu, play.now, word)} with one of the ringed words."
  }

  if play.now.has_tip_showing() {
    "Press a coin to send a sound home, or pick two words to split the loop another way."
  } else {
    "No tip is showing. Pick two words at neighboring tables, and open a loop."
  }
}
