// The kitchen, which chooses an evening's dishes and garbles them.
import random { Rng }
import ./board { Board }
import ./menu { Menu, table_two, the_usual }
import ./perfect_play { worth }
import ./room { Room }
import ./service { Service, Swap }
import ./solver

pub data Plan {
  // This has the number of words at each table, from 2 to 5. The tables stand in two rows.
  sizes: List<Int>,
  // The kitchen's last swap joins two tables' loops, so the first waiter has tips to weigh.
  join: Swap,
  swaps: Size,
}

pub data Evening { menu: Menu, start: Service }

// A table's words are laid in reading order, two to a row. This is their order around its edge.
table way_around(size: Int) -> List<Int> {
  2    => [0, 1]
  3    => [0, 1, 2]
  4    => [0, 2, 3, 1]
  else => [0, 1, 3, 4, 2]
}

// Passes each sound one place around its table, so that each table's words make one loop.
pub fn garble(room: Room) -> Board {
  var board = Board(room.table_of.size)
  for table in 0..room.table_count() {
    words = room.words_at(table)
    ring = way_around(words.size).map(place => words[place])
    for i in 1..ring.size { board.swap(ring[i - 1], ring[i]) }
  }

  board
}

fn Plan.start(self) -> Service {
  room = Room(@sizes.size / 2, @sizes)
  var board = garble(room)
  board.swap(@join.a, @join.b)
  Service.open(room, board, @swaps) else panic("the plan leaves a word ungarbled")
}

// The seed chooses the dishes.
pub fn cook(plan: Plan, seed: Int) -> Evening {
  var rng = random.new(seed)
  chosen = menu.choose(plan.sizes, edit rng) else panic("no dishes fit the plan")
  Evening { menu: chosen, start: plan.start() }
}

// Makes up an evening that the first waiter can win, but only narrowly.
pub fn pot_luck(seed: Int) -> Evening {
  claim result.start.turn == :you and 1 <= worth(result.start) <= 4

  var rng = random.new(seed)
  loop {
    plan = random_plan(edit rng)
    if solver.advise(plan.start()) is some(advice) and 1 <= advice.value <= 4 {
      return cook(plan, seed)
    }
  }
}

pub fn random_plan(edit rng: Rng) -> Plan {
  var sizes = rng.sample([2, 2, 2, 3, 3, 3, 4, 4, 5], 5)
  sizes.insert(table_two, the_usual.words().size)
  room = Room(3, sizes)
  words = sizes.sum()
  loop {
    join = Swap { a: rng.below(words), b: rng.below(words) }
    if room.are_in_reach(join.a, join.b) {
      return Plan { sizes, join, swaps: words + rng.between(-2, 2) }
    }
  }
}
