// The game that's on the screen, and the swap that someone is in the middle of making.
import worker
import widgets/dialog
import ./chimes
import ./game { Game }
import ./kitchen
import ./narration
import ./opponent { Opponent }
import ./ordering { take_order }
import ./progress
import ./review { Review, go_over }
import ./service { Service, Swap, is_legal }
import ./solver { Advice }
import ./week { Occasion }

// Spooner is never quicker than this, so that each of his swaps can be followed.
const spooners_pace = 1300ms

// Something in the dining room that can be pressed.
pub type Target = plate(word: Int) | coin(Swap)

pub var occasion = Occasion.night(progress.first_night_to_win())
pub var evening = progress.first_night_to_win().evening()
pub var game = Game(@evening.start)
pub var opponent = Opponent.spooner
pub var hint: Advice? = none
var had_help = false

// This is the first word of a swap, while the second is being chosen.
pub var picked: Int? = none
var pointed_at: Target? = none
pub var complaint: Text? = none

// This is the moment that's on show, while someone is looking back.
pub var looking_at: Int? = none

// This is the review of the game on the screen, once it has been asked for and worked out.
pub var review: Review? = none
pub live is_review_open = open_review.running or @review is not none

pub live now = @game.now()
pub live shown = @game.moments[@looking_at else @game.swaps_made()]
pub live is_over = @now.is_over()
pub live is_spooners_turn = not @is_over and not @opponent.people().has(@now.turn)
pub live can_move = not @is_over and not @is_spooners_turn and @looking_at is none

// This is the swap that pressing the thing under the pointer, or the focus, would make.
pub live swap_in_mind: Swap? = if @can_move
    and swap_pointed_at() is some(swap)
    and @now.refusal(swap) is none {
  swap
} else {
  none
}

fn swap_pointed_at() -> Swap? {
  match try @pointed_at {
    :plate(word) => Swap { a: try @picked, b: word }
    :coin(swap) => swap
  }
}

pub fn point_at(target: Target?) { @pointed_at = target }

pub fn press(target: Target) {
  if not @can_move { return }
  match target {
    :coin(swap) => make(swap)
    :plate(word) => press_plate(word)
  }
}

fn press_plate(word: Int) {
  first = @picked else return pick(word)
  if first == word { return put_down() }
  swap = Swap { a: first, b: word }
  refusal = @now.refusal(swap) else return make(swap)

  // They may have changed their mind about the first word, so this one takes its place.
  pick(word)
  @complaint = narration.excuse(refusal)
}

fn pick(word: Int) {
  @complaint = narration.why_stuck(@now, word)
  if @complaint is none { @picked = word }
}

fn put_down() {
  @picked = none
  @pointed_at = none
  @complaint = none
}

fn make(swap: Swap) {
  tips = @now.tips_for(swap)
  if not @game.play(swap) { return }
  chimes.announce_swap(tips)
  forget_position()
  has_beaten_spooner = @is_over and @opponent == :spooner and @now.leader() == :you
  if has_beaten_spooner and @occasion is :night(night) { progress.note_win(night, @had_help) }
}

// Drops everything that was about the position that has just gone.
fn forget_position() {
  put_down()
  ask_for_hint.stop()
  @hint = none
  @looking_at = none
}

// A better swap's words are marked as a hint's are, but that doesn't count as help.
pub fn look_at(moment: Int?, better: Advice? = none) {
  forget_position()
  @looking_at = moment
  @hint = better
}

// Undoes the last swap that a person made, and any of Spooner's since.
pub fn take_back() {
  if @game.last_swap_by(@opponent.people()) is some(moment) { play_from(moment) }
}

// Undoes every swap since this moment, and rules out a star.
pub fn play_from(moment: Int) {
  @game.rewind(moment)
  @had_help = true
  close_review()
  forget_position()
}

// A room can look new though help has ruled out its star.
pub live can_start_over = @game.swaps_made() > 0 or @had_help

pub fn start_over() {
  @game = Game(@evening.start)
  @had_help = false
  close_review()
  forget_position()
}

// The order pad's lines quote the plates, so the dish can't change under them.
pub live can_order = @game.swaps_made() == 0

pub fn order(text: Str) {
  // It's still the same puzzle, and a hint that was taken for it still counts.
  claim identical(@game, old @game) and @had_help == old @had_help
  claim identical(@evening.start, old @evening.start)
  claim if fails { identical(@evening, old @evening) }

  if not @can_order { panic("an order came after a swap") }
  @evening = take_order(@evening, text)
}

pub action open_review() {
  skip if running

  @review = await think_back(@game)
}

fn close_review() {
  open_review.stop()
  @review = none
}

pub type Choice = evening(Occasion) | opponent(Opponent)

pub action choose(choice: Choice) {
  restart if running

  match choice {
    // Choosing the night that's on show keeps its game, and calls off any pot luck that's cooking.
    :evening(:night(night)) if @occasion == :night(night) => open_evening.stop()
    :opponent(chosen) if chosen == @opponent => return

    // Someone who keeps playing doesn't want a pot luck to replace their game either.
    _ if not await may_leave(@game) => open_evening.stop()
    :evening(chosen) => open_evening(chosen)
    :opponent(chosen) => play_against(chosen)
  }
}

fn may_leave(played: Game) -> Bool {
  spec is_in_progress = played.moments.size > 1 and any swap: Swap { is_legal(played.now(), swap) }
  claim if result and is_in_progress { dialog.confirm returned true }
  claim result or is_in_progress

  if played.swaps_made() == 0 or played.now().is_over() { return true }
  await dialog.confirm(
    "Leave this game?",
    accept: "Leave",
    decline: "Keep playing",
    is_destructive: true,
  )
}

pub live is_cooking = open_evening.running

action open_evening(chosen: Occasion) {
  restart if running

  match chosen {
    :night(night) => @evening = night.evening()
    :pot_luck => {
      @evening = await cook_pot_luck()

      // A question that was asked meanwhile is about the game that this replaces.
      choose.stop()
    }
  }

  @occasion = chosen
  start_over()
}

fn play_against(chosen: Opponent) {
  @opponent = chosen
  start_over()
}

pub action ask_for_hint() {
  skip if running

  put_down()
  @hint = await think(@now)
  @had_help = true
}

task spooner_serves {
  run while @is_spooners_turn and @looking_at is none
  restart on @now

  started = Clock.monotonic()
  advice = await think(@now) else panic("Spooner has a turn but no swap")
  await sleep(max(spooners_pace - (Clock.monotonic() - started), 0s))
  make(advice.swap)
}

// The search runs in a worker so that the page stays lively, or here if a worker can't be had.
fn think(take position: Service) -> Advice? {
  await worker.run(() => solver.advise(position)) else solver.advise(position)
}

fn think_back(take played: Game) -> Review {
  await worker.run(() => go_over(played)) else go_over(played)
}

fn cook_pot_luck() -> kitchen.Evening {
  seed = Random.below(1_000_000_000)
  await worker.run(() => kitchen.pot_luck(seed)) else kitchen.pot_luck(seed)
}
