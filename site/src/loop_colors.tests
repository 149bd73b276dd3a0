import ./board { Board }
import ./helpers { Deal, quiet_room, wandered }
import ./room { Room }

fn colors(now: Service) -> List<Int> {
  now.board.loops().filter_map(words => shut_color(now, words[0]))
}

expect colors(quiet_room(3, [2, 2, 2, 2, 2, 2], 9)) == [0, 1, 0, 1, 0, 1]
expect colors(quiet_room(2, [2, 2, 2, 2], 9)) == [0, 1, 1, 0]

test "two neighbors that each have two shut loops use all four colors" {
  var board = Board(8)
  for word in 0..8 by 2 { board.swap(word, word + 1) }
  now = Service.open(Room(2, [4, 4]), board, 9) else panic("a word is right")
  expect colors(now) == [0, 2, 1, 3]
}

// The claim doesn't say that each shut loop stays at one table, or that four colors are enough.
// Both rest on how the kitchen shuffles.
test "shut loops close together differ, in the four colors that are styled" (
  deal: Deal,
  picks: [u8; 23],
) {
  var now = deal.evening().start
  for pick in picks {
    shut = now.board.loops().filter(words => not now.is_open(words))
    for i, words in shut {
      table = now.room.table_of[words[0]]
      color = shut_color(now, words[0]) else panic("a shut loop has no color")
      expect 0 <= color < 4
      expect words.all(word => now.room.table_of[word] == table and shut_color(now, word) == color)
      for earlier in shut[..i] {
        is_close =
          now.room.table_of[earlier[0]] == table or now.room.are_in_reach(earlier[0], words[0])
        expect not is_close or shut_color(now, earlier[0]) != color
      }
    }

    now = wandered(now, [pick])
  }
}
