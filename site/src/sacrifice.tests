import random { Rng }
import ./helpers {
  Deal, game_of, let_spooner_serve, play_by_words, quiet_room, wandered, wednesdays_draw,
}
import ./opponent { verdict }
import ./service { Service, Swap }
import ./solver
import ./week { Night }

// Each of these plays out one loop in a room whose tables have 2, 2, 3 and 3 words.
const open_four: List<(Int, Int)> = [(1, 3)]
const take_four: List<(Int, Int)> = [(1, 2), (0, 3), (1, 3)]
const open_six: List<(Int, Int)> = [(6, 9)]
const take_six: List<(Int, Int)> = [(6, 7), (6, 8), (4, 9), (5, 9), (6, 9)]

fn speeches(game: Game) -> List<Text> { find_all(game).map(sacrifice => sacrifice.explanation()) }

fn explanations(swaps: [(Int, Int)], supply: Int = 20) -> List<Text> {
  speeches(game_of(quiet_room(2, [2, 2, 3, 3], supply), swaps))
}

test "handing back two pairs is explained, once the long loop has been collected" {
  swaps = open_four + [(0, 2), (0, 3), (1, 2)] + open_six + take_six
  expect explanations(swaps[..each(0..10)]).is_empty()
  expect explanations(swaps) == [
    "On swap 2 I passed up a tip and left you loops of 2 and 2. "
      + "You took 4 tips, but then you had to open a loop of 6. From that I took 6 tips.",
  ]
}

test "if the swaps run out, he quotes the tips that he got and not the whole loop" {
  swaps = open_four + [(0, 2), (0, 3), (1, 2)] + open_six + take_six[..1]
  expect explanations(swaps, supply: 6)[0].ends_with("a loop of 6. From that I took 1 tip.")
}

test "opening the short loop is a sacrifice if it wins the long one" {
  // He takes one table of a first loop and opens four words, and you take them and open six.
  game = game_of(quiet_room(3, [2, 2, 2, 3, 3], 20), [
    (3, 5), (3, 4), (3, 5), (1, 3), (1, 2), (0, 3), (1, 3),
    (8, 11), (8, 9), (8, 10), (6, 11), (7, 11), (8, 11),
  ])
  expect speeches(game) == [
    "On swap 4 I offered you a loop of 4. "
      + "You took 4 tips, but then you had to open a loop of 6. From that I took 6 tips.",
  ]
}

test "being made to open the long loop is no sacrifice" {
  expect explanations(open_four + take_four + open_six + take_six).is_empty()
}

test "he doesn't say that you were forced if you handed his gift back" {
  // He splits the loop of 6 into 2 and 4, and you split the 4 into two more pairs for him.
  swaps = open_six + [(4, 8), (5, 7), (4, 9), (5, 8), (6, 7)]
  expect explanations(swaps, supply: 6) == [
    "On swap 2 I passed up a tip and left you loops of 2 and 4. "
      + "You took no tips, and then you left me loops of 2, 2 and 2. From that I took 6 tips.",
  ]
}

test "if you shut his gift and leave him nothing, he admits it" {
  // He splits the loop of 6 into 2 and 4. You take the 2, and split the 4 into two shut pairs.
  expect explanations(open_six + [(4, 8), (4, 9), (6, 8)], supply: 4) == [
    "On swap 2 I passed up a tip and left you loops of 2 and 4. "
      + "You took 2 tips, and then you left me no open loop. Touché.",
  ]
}

test "shutting a loop is explained once both turns have ended, with the shorter part first" {
  // He takes one word of the loop of 6, and leaves the rest at their own tables, either way round.
  swaps = open_six + [(6, 7), each((6, 9), (9, 6))] + open_four + take_four + [(4, 8)]
  expect explanations(swaps[..each(0..8)]).is_empty()
  expect explanations(swaps) == [
    "On swap 3 I passed up a tip and split a loop of 5 into shut loops of 2 and 3. "
      + "You then had to open a loop of 4. From that I took 4 tips.",
  ]
}

test "if the swap after his split is the last, he says that he took no tips" {
  swaps = open_six + [(6, 7), (6, 9)] + open_four
  expect explanations(swaps, supply: 4)[0].ends_with("a loop of 4. From that I took no tips.")
}

test "if service ends with his split, you have no turn for him to explain" {
  game = game_of(quiet_room(2, [2, 2, 3, 3], 3), open_six + [(6, 7), (6, 9)])
  expect game.moments[2].has_tip_showing() and not game.now().has_tip_showing()
  expect game.now().turn == :you and speeches(game).is_empty()
}

fn against_spooner(night: Night, swaps: [Text]) -> Game {
  play_by_words(night.evening(), swaps, :spooner)
}

test "if you could have opened a shorter loop, he says so" {
  game = against_spooner(:wednesday, wednesdays_draw)
  expect verdict(:spooner, game.now()) == "It's a draw, 7 all"
  expect speeches(game) == [
    "On swap 7 I passed up a tip and left you a loop of 2. "
      + "You took 2 tips, and then you opened a loop of 6, "
      + "though you could have opened a loop of 5. From the loop of 6 I took 6 tips.",
  ]
}

test "if you opened the shortest loop, he says that you had to" {
  game = against_spooner(:wednesday, wednesdays_draw[..6] + ["bow fot"])
  expect verdict(:spooner, game.now()) == "You win, 7 to 6"
  expect speeches(game) == [
    "On swap 7 I passed up a tip and left you a loop of 2. "
      + "You took 2 tips, but then you had to open a loop of 5. From that I took 5 tips.",
  ]
}

test "he names the shorter loop after a gift of two loops too" {
  game = against_spooner(:monday, [
    "cralamari drab", "dralamari snessed", "snalamari dow", "pops sango",
    "sops chorbet", "mork pango", "grobster brarlic",
  ])
  expect speeches(game) == [
    "On swap 5 I passed up a tip and left you loops of 2 and 2. "
      + "You took 4 tips, and then you opened a loop of 6, "
      + "though you could have opened a loop of 5. From the loop of 6 I took 6 tips.",
  ]
}

test "when loops of 5, 6 and 7 could have been opened, he names the shortest" {
  game = against_spooner(:saturday, ["chork stelt", "bork pacon", "jispy spoth"])
  expect speeches(game) == [
    "On swap 3 I passed up a tip and left you a loop of 2. "
      + "You took 2 tips, and then you opened a loop of 7, "
      + "though you could have opened a loop of 5. From the loop of 7 I took 7 tips.",
  ]
}

test "after naming a loop that you didn't open, he says which one his tips came from" {
  game = against_spooner(:friday, ["chork bicy", "sork pesame", "neef sloney"])
  expect speeches(game) == [
    "On swap 3 I passed up a tip and left you a loop of 2. "
      + "You took 2 tips, and then you opened a loop of 7, "
      + "though you could have opened a loop of 6. From the loop of 7 I took 2 tips.",
  ]
  expect game.swaps_made() == 8
}

test "on Saturday he explains shutting a loop, but not until his next turn has ended" {
  swaps: List<Text> = ["mops stelt", "stops dacked", "chork pacon", "dops chacon", "bouble spoth"]
  early = against_spooner(:saturday, swaps)
  expect early.swaps_made() == 7 and speeches(early).is_empty()
  expect speeches(against_spooner(:saturday, swaps + ["bouble bromato"])) == [
    "On swap 7 I passed up a tip and split a loop of 4 into shut loops of 2 and 2. "
      + "You then had to open a loop of 4. From that I took 4 tips.",
  ]
}

test "on Friday he shuts two loops in a row, and explains each after two more turns" {
  swaps: List<Text> = ["spops pesame", "prumbo dalamari", "chork crisotto"]
  first = "On swap 5 I passed up a tip and split a loop of 4 into shut loops of 2 and 2. "
    + "You then opened a loop of 5, though you could have opened a loop of 4. "
    + "From the loop of 5 I took 1 tip."
  var game = against_spooner(:friday, swaps)
  expect game.swaps_made() == 8 and speeches(game) == [first]

  expect game.play(game.now().legal_swaps()[0])
  expect speeches(game) == [first]
  let_spooner_serve(edit game)
  [earlier, later] = speeches(game) else panic("there should be two explanations")
  expect earlier == first and later.starts_with("On swap 8 I passed up a tip and split a loop")
}

test "two short loops at tables that aren't neighbors couldn't have been opened" {
  // Tables One and Four are each left with a loop of 2.
  game =
    against_spooner(:tuesday, ["cied frops", "peep cops", "cheep pops", "peep cork", "sazed hoked"])
  expect speeches(game) == [
    "On swap 3 I offered you a loop of 4. "
      + "You took 2 tips, but then you had to open a loop of 7. From that I took 7 tips.",
  ]
}

// This counts the arrows around each loop that leaves its table, without any of Board's help.
fn open_lengths(now: Service) -> List<Int> {
  var lengths = List<Int>()
  for start, first in now.board.sounds {
    var word = first, length = 1, leaves_table = false
    while word > start {
      if now.room.table_of[word] != now.room.table_of[start] { leaves_table = true }
      word = now.board.sounds[word]
      length += 1
    }

    if word == start and leaves_table { lengths.push(length) }
  }

  lengths
}

fn length_from(now: Service, start: Int) -> Int {
  var word = now.board.sounds[start], length = 1
  while word != start {
    word = now.board.sounds[word]
    length += 1
  }

  length
}

// With no tip showing, each loop is shut at one table, and a swap joins two of them. So this adds
// up their lengths, and doesn't make the swaps.
fn shorter_choice(before: Service, after: Service) -> Int? {
  if not open_lengths(before).is_empty() { return none }
  var choices = List<Int>()
  for a in 0..before.board.size() {
    for b in 0..before.board.size() {
      if before.refusal(Swap { a, b }) is none {
        choices.push(length_from(before, a) + length_from(before, b))
      }
    }
  }

  [opened] = open_lengths(after) else panic("joining two shut loops opens just one")
  choices.filter(length => length < opened).min()
}

fn numbers_in(speech: Str) -> List<Int> {
  plain = speech.replace("no tips", "0").replace(".", "").replace(",", "")
  plain.split(' ').list().filter_map(word => word.to_int())
}

// Makes the swaps that the numbers pick on each night, and in a room whose loops all start shut.
fn random_games(picks: [u8]) -> List<Game> {
  var games = Night.all.map(night => Game(night.evening().start))
  games.push(Game(quiet_room(3, [3, 2, 5, 2, 4, 4], 24)))
  for edit game in games {
    for pick in picks {
      swaps = game.now().legal_swaps()
      if not swaps.is_empty() { _ = game.play(swaps[Int(pick) % swaps.size]) }
    }
  }

  games
}

test "every number that he says is on the board or the scoreboard" (picks: [u8; 24]) {
  for game in random_games(picks) {
    for sacrifice in find_all(game) {
      gift = game.moments[sacrifice.gift.start]
      (prize, end) = (game.moments[sacrifice.prize.start], game.moments[sacrifice.prize.end])
      swap_number = game.moments[0].swaps_left - gift.swaps_left
      var expected: List<Int> = [swap_number]
      if open_lengths(gift).is_empty() {
        Swap { a, b } = gift.last_swap else panic("he has made a swap")
        expected += open_lengths(game.moments[sacrifice.gift.start - 1])
        expected += [length_from(gift, a), length_from(gift, b)].sorted()
      } else {
        expected += open_lengths(gift) + [prize.tips(:you) - gift.tips(:you)]
      }

      if not open_lengths(prize).is_empty() {
        expected += open_lengths(prize)
        before = game.moments[sacrifice.prize.start - 1]
        if shorter_choice(before, prize) is some(length) {
          expected += [length] + open_lengths(prize)
        }

        expected.push(end.tips(:rival) - prize.tips(:rival))
      }

      expect numbers_in(sacrifice.explanation()) == expected
    }
  }
}

test "he says that you had to just when you had no tip and no shorter loop" (picks: [u8; 24]) {
  for game in random_games(picks) {
    for sacrifice in find_all(game) {
      (before, after) = (game.moments[sacrifice.gift.end - 1], game.moments[sacrifice.gift.end])
      is_after_split = open_lengths(game.moments[sacrifice.gift.start]).is_empty()
      had_to = if is_after_split { "You then had to open" } else { "but then you had to open" }
      phrases = ["you left me", "you could have opened", "had to open", had_to]
      said = phrases.filter(phrase => sacrifice.explanation().contains(phrase))
      if not open_lengths(before).is_empty() {
        expect said == ["you left me"]
      } else if shorter_choice(before, after) is not none {
        expect said == ["you could have opened"]
      } else {
        expect said == ["had to open", had_to]
      }
    }
  }
}

test "he says that he passed up a tip just when a swap would have earned one" (picks: [u8; 24]) {
  for game in random_games(picks) {
    for sacrifice in find_all(game) {
      before = game.moments[sacrifice.gift.start - 1]
      outcomes = before.legal_swaps().filter_map(swap => before.after(swap))
      had_a_tip = outcomes.any(after => after.tips(:rival) > before.tips(:rival))
      phrases = ["I passed up a tip", "I offered you"]
      said = phrases.filter(phrase => sacrifice.explanation().contains(phrase))
      expect said == [if had_a_tip { "I passed up a tip" } else { "I offered you" }]
    }
  }
}

// The claims would allow "you had to open" when some swap opens nothing at all. What rules that out
// is how the kitchen shuffles: no loop of its making goes beyond two neighbors.
test "with no tip showing, every swap opens a loop" (deal: Deal, picks: [u8; 23]) {
  var now = deal.evening().start
  for pick in picks {
    if not now.has_tip_showing() {
      outcomes = now.legal_swaps().filter_map(swap => now.after(swap))
      expect outcomes.all(after => open_lengths(after).size == 1)
    }

    now = wandered(now, [pick])
  }
}

// The claims would allow silence if service ended before your turn did. What rules that out is his
// play.
test "each tip that Spooner passes up is explained once by the end" {
  set_time_limit(120s)
  var rng = random.new(1), gifts = 0, splits = 0
  for night in Night.all {
    for _ in 0..6 {
      game = mostly_greedy_game(night, edit rng)
      explained = find_all(game).map(sacrifice => sacrifice.gift.start)
      for n in 1..game.moments.size {
        (before, after) = (game.moments[n - 1], game.moments[n])
        is_handover = before.turn == :rival and after.turn == :you
        if is_handover and before.has_tip_showing() {
          expect explained.count(start => start == n) == 1
          if after.has_tip_showing() { gifts += 1 } else { splits += 1 }
        }
      }
    }
  }

  expect gifts >= 20 and splits >= 3
}

// Plays a night against Spooner, in which you take most of the tips that you see.
fn mostly_greedy_game(night: Night, edit rng: Rng) -> Game {
  var game = Game(night.evening().start)
  while not game.now().is_over() {
    now = game.now()
    tips = now.legal_swaps().filter(swap => now.tips_for(swap) > 0)
    choices = if now.turn == :rival {
      [solver.advise(now)?.swap else panic("service isn't over")]
    } else if not tips.is_empty() and rng.below(5) > 0 {
      tips
    } else {
      now.legal_swaps()
    }

    expect game.play(choices[rng.below(choices.size)])
  }

  game
}
