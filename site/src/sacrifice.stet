// Finds the rival's sacrifices in a game, and puts them in his words. The figures all come from
// boards that were really played, and none from what he was hoping for.
import ./game { Game, Turn, matches_boards }
import ./service { Service, can_open, opens_none_shorter }
import ./wording

// `gift` is your turn straight after the sacrifice, and `prize` is his turn after that.
pub data Sacrifice { passed_up_tip: Bool, reply: Reply, gift: Turn, prize: Turn }

// What choice you had in the swap that ended your turn.
pub type Reply = passed_up_tip | forced | could_have_opened(shortest: Int)

// Lists the sacrifices that have played out, oldest first.
pub fn find_all(game: Game) -> List<Sacrifice> {
  claim every sacrifice in result { is_truthful(game, sacrifice) }
  claim every sacrifice in result { is_fair(game, sacrifice) }

  var found = List<Sacrifice>()
  for moment in 1..game.moments.size {
    if find_at(game, moment) is some(sacrifice) { found.push(sacrifice) }
  }

  found
}

spec fn is_truthful(game: Game, sacrifice: Sacrifice) -> Bool {
  Sacrifice { gift, prize, .. } = sacrifice
  matches_boards(game, gift)
    and matches_boards(game, prize)
    and prize.start == gift.end
    and gift.start > 0
    and game.moments[gift.start - 1].turn == :rival
    and game.moments[gift.start].turn == :you
    and game.moments[prize.start].turn == :rival
}

// What he says of your last swap is true of the board that you made it on.
spec fn is_fair(game: Game, sacrifice: Sacrifice) -> Bool {
  before = game.moments[sacrifice.gift.end - 1]
  opened = sacrifice.prize.open_loops
  match sacrifice.reply {
    :passed_up_tip => before.has_tip_showing()
    :forced => not before.has_tip_showing()
      and (every words in opened { opens_none_shorter(before, words.size) })
    :could_have_opened(shortest) => not before.has_tip_showing()
      and can_open(before, shortest)
      and opens_none_shorter(before, shortest)
      and (any words in opened { shortest < words.size })
  }
}

// Leaving you an open loop is a sacrifice if he passed up a tip to do it, or if it bought him tips
// from a longer loop.
fn find_at(game: Game, moment: Int) -> Sacrifice? {
  require 0 < moment < game.moments.size
  claim if result is some(sacrifice) { is_truthful(game, sacrifice) }
  claim if result is some(sacrifice) { is_fair(game, sacrifice) }

  before = game.moments[moment - 1]
  if before.turn != :rival or game.moments[moment].turn != :you { return none }
  gift = game.turn_from(moment)
  if gift.open_loops.is_empty() or game.moments[gift.end].turn != :rival { return none }
  prize = game.turn_from(gift.end)
  is_still_collecting = game.moments[prize.end].turn == :rival and not game.now().is_over()
  if is_still_collecting { return none }

  passed_up_tip = before.has_tip_showing()
  paid_off = prize.tips > gift.tips and longest(prize) > longest(gift)
  if not passed_up_tip and not paid_off { return none }
  reply = judge_reply(game.moments[gift.end - 1], prize)
  Sacrifice { passed_up_tip, reply, gift, prize }
}

fn judge_reply(before: Service, prize: Turn) -> Reply {
  if before.has_tip_showing() { return :passed_up_tip }
  if before.shortest_opening() is some(shortest) and shortest < longest(prize) {
    return :could_have_opened(shortest)
  }

  :forced
}

fn longest(turn: Turn) -> Int { turn.open_loops.map(words => words.size).max() else 0 }

pub fn Sacrifice.explanation(self) -> Text {
  "{@offer_sentence()} {@reply_sentence()} {@payoff_sentence()}"
}

fn Sacrifice.offer_sentence(self) -> Text {
  deed = if @passed_up_tip { "passed up a tip and left you" } else { "offered you" }
  "On swap {@gift.start} I {deed} {wording.loops(@gift.open_loops)}."
}

fn Sacrifice.reply_sentence(self) -> Text {
  opened = wording.loops(@prize.open_loops)
  deed = match @reply {
    :passed_up_tip => "and then you left me {opened}"
    :forced => "but then you had to open {opened}"
    :could_have_opened(shortest) =>
      "and then you opened {opened}, though you could have opened a loop of {shortest}"
  }

  "You took {wording.tips(@gift.tips)}, {deed}."
}

fn Sacrifice.payoff_sentence(self) -> Text {
  if @prize.open_loops.is_empty() { return "Touché." }
  "From that I took {wording.tips(@prize.tips)}."
}
