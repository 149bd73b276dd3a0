// A second version of the game, which shares none of its rules' code and is quick enough to search
// a real room. It has no words: a loop is just the tables that it passes, and a swap cuts or
// splices.
import ./service { Service, Waiter }

// `is_fresh` marks the two words that can't be swapped straight back.
data Seat { table: Int, is_fresh: Bool = false }
Seat is Ordered

data Position { loops: List<List<Seat>>, swaps_left: Int }
data Move { tips: Int, next: Position }

pub type Referee { columns: Int, verdicts: Map<(Position, Int), Bool> = Map() }

pub fn Referee.new(columns: Int) -> Referee { Referee { columns } }

// Whether the waiter whose turn it is can gain this much on the other, but no more.
pub fn Referee.confirms(edit self, now: Service, margin: Int) -> Bool {
  position = position_of(now)
  @can_gain(position, margin) and not @can_gain(position, margin + 1)
}

// The final margin for this waiter, if both play their best.
pub fn Referee.outlook(edit self, now: Service, waiter: Waiter) -> Int {
  position = position_of(now)
  var gain = 0
  while not @can_gain(position, gain) { gain -= 1 }
  while @can_gain(position, gain + 1) { gain += 1 }
  so_far = now.tips(waiter) - now.tips(waiter.other())
  if now.turn == waiter { so_far + gain } else { so_far - gain }
}

fn Referee.can_gain(edit self, position: Position, margin: Int) -> Bool {
  garbled = position.loops.sum(seats => seats.size)
  if margin.abs() > garbled { return margin < 0 }
  if @verdicts.get((position, margin)) is some(verdict) { return verdict }

  moves = @moves(position)
  var verdict = moves.is_empty() and margin <= 0
  for move in moves.sorted_by(each => -each.tips) {
    verdict = if move.tips > 0 {
      @can_gain(move.next, margin - move.tips)
    } else {
      not @can_gain(move.next, 1 - margin)
    }

    if verdict { break }
  }

  @verdicts[(position, margin)] = verdict
  verdict
}

fn Referee.moves(self, position: Position) -> List<Move> {
  var moves = List<Move>()
  if position.swaps_left == 0 { return moves }
  starts = position.loops.map(seats => rotations(seats))
  has_tip = starts.any(all => all.any(seats => @are_near(seats[0], seats[1])))
  for i, all in starts {
    for one in all {
      for cut in 1..one.size {
        if one[0].table > one[cut].table or not @may_swap(one[0], one[cut]) { continue }
        parts = [led_by(one[0], one[cut + 1..]), led_by(one[cut], one[1..cut])]
        moves.push(replacing(position, [i], parts))
      }

      if has_tip { continue }
      for j in 0..i {
        for other in starts[j] {
          if not @may_swap(one[0], other[0]) { continue }
          whole = led_by(one[0], other[1..]) + led_by(other[0], one[1..])
          moves.push(replacing(position, [i, j], [whole]))
        }
      }
    }
  }

  moves
}

fn Referee.are_near(self, a: Seat, b: Seat) -> Bool {
  gap = (a.table - b.table).abs()
  gap == @columns or (gap == 1 and a.table / @columns == b.table / @columns)
}

fn Referee.may_swap(self, a: Seat, b: Seat) -> Bool {
  @are_near(a, b) and not (a.is_fresh and b.is_fresh)
}

fn led_by(swapped: Seat, rest: [Seat]) -> List<Seat> {
  [Seat { table: swapped.table, is_fresh: true }] + stale(rest)
}

fn stale(seats: [Seat]) -> List<Seat> { seats.map(seat => Seat { table: seat.table }) }

// A new loop of one is a restored word, which leaves the game.
fn replacing(position: Position, gone: [Int], made: [List<Seat>]) -> Move {
  tips = made.count(seats => seats.size == 1)
  var loops = made.filter(seats => seats.size > 1)
  if tips > 0 { loops = loops.map(seats => stale(seats)) }
  for i, seats in position.loops {
    if not gone.has(i) { loops.push(stale(seats)) }
  }

  Move { tips, next: tidied(loops, position.swaps_left - 1) }
}

fn tidied(loops: [List<Seat>], swaps_left: Int) -> Position {
  Position { loops: loops.filter_map(seats => rotations(seats).min()).sorted(), swaps_left }
}

// Lists the different ways to read a loop.
fn rotations(seats: [Seat]) -> List<List<Seat>> {
  var all: List<List<Seat>> = [seats]
  for start in 1..seats.size {
    turned = seats[start..] + seats[..start]
    if turned == seats { break }
    all.push(turned)
  }

  all
}

fn position_of(now: Service) -> Position {
  sounds = now.board.sounds
  var fresh = List<Int>()
  if now.last_swap is some(last) and sounds[last.a] != last.a and sounds[last.b] != last.b {
    fresh = [last.a, last.b]
  }

  var loops = List<List<Seat>>(), seen = Set<Int>()
  for start in 0..sounds.size {
    var seats = List<Seat>(), word = start
    while not seen.has(word) {
      seen.add(word)
      seats.push(Seat { table: now.room.table_of[word], is_fresh: fresh.has(word) })
      word = sounds[word]
    }

    if seats.size > 1 { loops.push(seats) }
  }

  tidied(loops, now.swaps_left)
}
