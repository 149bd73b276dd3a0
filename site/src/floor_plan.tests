import ./helpers { Deal, wandered }
import ./ordering { take_order }

test "a word of the kitchen's is never narrowed" (deal: Deal) {
  words = deal.evening().menu.words
  for one in words {
    expect words.all(other => text_width(one.sound + other.ending) <= widest_beside_another)
  }
}

test "with the widest order, each word is on its plate, and no plate covers another's word" (
  deal: Deal,
  picks: List<u8>,
  is_upright: Bool,
) {
  evening = take_order(deal.evening(), each("wwwwwwwwwa mmmmmmmmma", "mmmmmmmmma wammmmmmmm"))
  plan = FloorPlan(evening.menu, wandered(evening.start, picks), is_upright)
  for plate in plan.plates {
    seam = plate.seam()
    for end in [
      seam.plus(Point(-plate.sound_width, 0.0)),
      seam.plus(Point(plate.ending_width, 0.0)),
    ] {
      expect plate.area.is_near(end, -16.0) and plan.floor().is_near(end, 0.0)
      expect plan.plates.count(other => other.area.is_near(end, 8.0)) == 1
    }
  }
}
