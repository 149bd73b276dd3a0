import random
import ./game { Game }
import ./kitchen { Evening }
import ./menu { Word }
import ./opponent { Opponent }
import ./room { Room }
import ./service { Service, Swap }
import ./solver
import ./week { Night }

// Opens a service in which each table's words make one loop: 0 → 1 → 2 → 0, and so on.
pub fn quiet_room(columns: Int, sizes: [Int], swaps: Int) -> Service {
  room = Room(columns, sizes)
  Service.open(room, kitchen.garble(room), swaps) else panic("each table needs two words")
}

// Any evening that the page could deal. The pot lucks include those that would be thrown back.
pub type Deal = night(Night) | pot_luck(seed: u32)

pub fn Deal.evening(self) -> Evening {
  match self {
    :night(night) => night.evening()
    :pot_luck(seed) => {
      var rng = random.new(seed)
      kitchen.cook(kitchen.random_plan(edit rng), seed)
    }
  }
}

// This is the owner's list. It's kept apart from the page's, so that a mistake in that one shows.
pub const screened: List<Text> = [
  "penis", "slut", "spaz", "cump", "fuck", "shit", "cunt", "twat", "wank", "piss", "fagg", "nigg",
]

// Puts each of these words' sounds on each of their endings, and lists the words that are rude.
pub fn rude_words(words: [Word]) -> List<Text> {
  made = words.flat_map(one => words.map(other => one.sound + other.ending))
  made.filter(word => screened.any(rude => word.starts_with(rude)))
}

// Makes the legal swap that each number picks, until the numbers or the service end.
pub fn wandered(start: Service, picks: [u8]) -> Service {
  var now = start
  for pick in picks {
    swaps = now.legal_swaps()
    if swaps.is_empty() { break }
    now = now.after(swaps[Int(pick) % swaps.size]) else panic("a legal swap was refused")
  }

  now
}

pub fn game_of(start: Service, swaps: [(Int, Int)]) -> Game {
  var game = Game(start)
  for (a, b) in swaps {
    if not game.play(Swap { a, b }) { panic("{a} and {b} can't be swapped") }
  }

  game
}

pub fn played(start: Service, swaps: [(Int, Int)]) -> Service { game_of(start, swaps).now() }

pub fn plates(evening: Evening, now: Service) -> List<Text> {
  List.filled_by(now.board.size(), word => evening.menu.as_served(now.board, word).text())
}

// Makes each swap in turn. A swap is two words, as they read on their plates at the time.
pub fn play_by_words(evening: Evening, swaps: [Text], opponent: Opponent) -> Game {
  var game = Game(evening.start)
  for swap in swaps {
    served = plates(evening, game.now())
    words = swap.split(' ').list().map(word => served.find(word) else panic("no plate has {word}"))
    expect game.play(Swap { a: words[0], b: words[1] })
    if opponent == :spooner { let_spooner_serve(edit game) }
  }

  game
}

pub fn let_spooner_serve(edit game: Game) {
  while game.now().turn == :rival and solver.advise(game.now()) is some(advice) {
    expect game.play(advice.swap)
  }
}

// These are your swaps against Spooner. The last opens a loop of 6, where one of 5 would have won.
pub const wednesdays_draw: List<Text> = [
  "bromato tawberry", "spoth brawberry", "tricy strifle", "stricy spawberry", "boast pops",
  "choast rops", "sudge smango",
]

// Plays to the end. Your swaps are random about half of the time, and so are a friend's.
pub fn sloppy_game(start: Service, opponent: Opponent, seed: Int) -> Game {
  var game = Game(start), rng = random.new(seed)
  while solver.advise(game.now()) is some(advice) {
    swaps = game.now().legal_swaps()
    is_random = opponent.people().has(game.now().turn) and rng.below(2) == 0
    expect game.play(if is_random { swaps[rng.below(swaps.size)] } else { advice.swap })
  }

  game
}
