import ./solver

test "every night can be won against perfect play" {
  set_time_limit(120s)
  margins = Night.all.map(night => solver.advise(night.evening().start)?.value else 0)
  expect margins == [4, 6, 1, 4, 6, 5, 2]
}

test "every night has a word for each place, and the same dishes each time" {
  for night in Night.all {
    expect night.evening().menu.words.size == night.evening().start.board.size()
    expect night.evening() == night.evening()
  }
}

test "the nights keep their dishes" {
  expect Night.all.map(night => night.evening().menu.dishes.map(dish => dish.name).join(", ")) == [
    "flame grilled buttered lobster, pork chops, mango sorbet, "
      + "garlic bread, deep fried calamari, dressed snow crab",
    "deep fried calamari, pork chops, flame roast maple glazed salmon, smoked haddock",
    "slow roast beef, pork chops, spicy tomato broth, "
      + "hot fudge sundae, frozen mango smoothie, strawberry trifle",
    "bean tacos, pork chops, spicy grilled jumbo prawn noodles, "
      + "mango sorbet, fresh steamed snow crab dumplings, slow roast garlic lamb",
    "grilled jumbo prawns, pork chops, spicy sesame beef noodles, "
      + "deep fried calamari, creamy mushroom risotto, slow braised honey garlic lamb",
    "hot fudge sundae, pork chops, crispy fried jumbo prawns, "
      + "slow roast garlic lamb, double stacked bacon melt, spicy tomato broth",
    "creamy mushroom risotto, pork chops, spicy tomato broth, "
      + "lemon butter sole, grand dark velvet fudge cake, strawberry trifle",
  ]
}

expect Occasion.night(:monday).next() == :night(:tuesday)
expect Occasion.night(:sunday).next() == :pot_luck and Occasion.pot_luck.next() == :pot_luck
