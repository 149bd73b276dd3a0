// The game that's on the screen.
import widgets/dialog
import ./background
import ./chimes
import ./game { Game }
import ./hints
import ./looking_back
import ./opponent { Opponent }
import ./ordering { take_order }
import ./picking
import ./progress
import ./review { Review }
import ./service { Swap, is_legal }
import ./week { Occasion }

// Spooner is never quicker than this, so that each of his swaps can be followed.
const spooners_pace = 1300ms

pub var occasion = Occasion.night(progress.first_night_to_win())
pub var evening = progress.first_night_to_win().evening()
pub var game = Game(@evening.start)
pub var opponent = Opponent.spooner
var had_help = false

// This is the review of the game on the screen, once it has been asked for and worked out.
pub var review: Review? = none
pub live is_review_open = open_review.running or @review is not none

pub live now = @game.now()
pub live is_over = @now.is_over()
pub live is_spooners_turn = not @is_over and not @opponent.people().has(@now.turn)
pub live can_move = not @is_over and not @is_spooners_turn and looking_back.look is none

pub fn make(swap: Swap) {
  tips = @now.tips_for(swap)
  if not @game.play(swap) { return }
  chimes.announce_swap(tips)
  dismiss_all()
  has_beaten_spooner = @is_over and @opponent == :spooner and @now.leader() == :you
  if has_beaten_spooner and @occasion is :night(night) { progress.note_win(night, @had_help) }
}

// Puts down a picked word, clears any hint and stops looking back, which leaves the game as it
// stands. None of those can outlast the position that it was about.
pub fn dismiss_all() {
  picking.put_down()
  hints.clear()
  looking_back.stop()
}

// Help rules out a star, until the game is started over.
pub fn note_help() { @had_help = true }

// Undoes the last swap that a person made, and any of Spooner's since.
pub fn take_back() {
  if @game.last_swap_by(@opponent.people()) is some(moment) { play_from(moment) }
}

// Undoes every swap since this moment.
pub fn play_from(moment: Int) {
  @game.rewind(moment)
  note_help()
  close_review()
  dismiss_all()
}

// A room can look new though help has ruled out its star.
pub live can_start_over = @game.swaps_made() > 0 or @had_help

pub fn start_over() {
  @game = Game(@evening.start)
  @had_help = false
  close_review()
  dismiss_all()
}

// The order pad's lines quote the plates, so the dish can't change under them.
pub live can_order = @game.swaps_made() == 0

pub fn order(text: Str) {
  // It's still the same puzzle, and a hint that was taken for it still counts.
  claim identical(@game, old @game) and @had_help == old @had_help
  claim identical(@evening.start, old @evening.start)
  claim if fails { identical(@evening, old @evening) }

  if not @can_order { panic("an order came after a swap") }
  @evening = take_order(@evening, text)
}

pub action open_review() {
  skip if running

  @review = await background.go_over(@game)
}

fn close_review() {
  open_review.stop()
  @review = none
}

pub type Choice = evening(Occasion) | opponent(Opponent)

pub action choose(choice: Choice) {
  restart if running

  match choice {
    // Choosing the night that's on show keeps its game, and calls off any pot luck that's cooking.
    :evening(:night(night)) if @occasion == :night(night) => open_evening.stop()
    :opponent(chosen) if chosen == @opponent => return

    // Someone who keeps playing doesn't want a pot luck to replace their game either.
    _ if not await may_leave(@game) => open_evening.stop()
    :evening(chosen) => open_evening(chosen)
    :opponent(chosen) => play_against(chosen)
  }
}

fn may_leave(played: Game) -> Bool {
  spec is_in_progress = played.moments.size > 1 and any swap: Swap { is_legal(played.now(), swap) }
  claim if result and is_in_progress { dialog.confirm returned true }
  claim result or is_in_progress

  if played.swaps_made() == 0 or played.now().is_over() { return true }
  await dialog.confirm(
    "Leave this game?",
    accept: "Leave",
    decline: "Keep playing",
    is_destructive: true,
  )
}

pub live is_cooking = open_evening.running

action open_evening(chosen: Occasion) {
  restart if running

  match chosen {
    :night(night) => @evening = night.evening()
    :pot_luck => {
      @evening = await background.pot_luck(Random.below(1_000_000_000))

      // A question that was asked meanwhile is about the game that this replaces.
      choose.stop()
    }
  }

  @occasion = chosen
  start_over()
}

fn play_against(chosen: Opponent) {
  @opponent = chosen
  start_over()
}

task spooner_serves {
  run while @is_spooners_turn and looking_back.look is none
  restart on @now

  started = Clock.monotonic()
  advice = await background.advise(@now) else panic("Spooner has a turn but no swap")
  await sleep(max(spooners_pace - (Clock.monotonic() - started), 0s))
  make(advice.swap)
}
