import ./helpers { rude_words, screened }

// Each of these is said differently, so two words that are spelled apart also sound apart. That's
// why there's no "k" or "ph".
const spellings =
  "b bl br c ch cl cr d dr f fl fr g gl gr h j l m n p pr r s sc sl sm sn sp st str t tr v"

// Any sound can land on any ending, and these would let the kitchen say something rude.
const risky_endings = "ag ank ap ape art ew ick ig iger ike imp ink iple iss it its itch ock ook oon ore orn uck um unt ut uts"

expect split_word("strawberry") == Word { sound: "str", ending: "awberry" }

test respelled {
  "k"   => "c"
  "sq"  => "sc"
  "skr" => "scr"
  "kh"  => "ch"
  "phl" => "fl"
  "sph" => "sf"
  "wh"  => "w"
  "p"   => "p"
  "thw" => "thw"
}

test "every dish can be garbled, read aloud and served in polite company" {
  for dish in dishes + [the_usual] {
    expect Menu {}.with_dish(dish) is not none
    for word in dish.words() {
      expect spellings.split(' ').list().has(word.sound)
      expect not risky_endings.split(' ').list().has(word.ending)

      // A soft c or g would be the same sound as s or j.
      expect not (word.sound is "c" | "g" and word.ending[0] is 'e' | 'i')
    }
  }
}

test "a dish that repeats a sound is turned away" {
  menu = Menu {}.with_dish(the_usual) else panic("the menu is empty")
  expect menu.with_dish(Dish { name: "mushy peas", picture: "" }) is none
}

test "two dishes that could make a rude word don't share a menu, whichever comes first" {
  (one, other) = each(
    ("pork chops", "double venison burger"),
    ("slow roast beef", "flame grilled buttered lobster"),
    ("spicy tomato broth", "glazed donut"),
    ("lentil curry", "steamed dumplings"),
  )
  (first, second) = each((one, other), (other, one))
  menu = Menu {}.with_dish(Dish { name: first, picture: "" }) else panic("the menu is empty")
  expect menu.with_dish(Dish { name: second, picture: "" }) is none
}

// So the rest of the screen turns no dish away, and has no say in a night or a pot luck.
test "the kitchen's dishes can make only three of the screened beginnings" {
  made = rude_words((dishes + [the_usual]).flat_map(dish => dish.words()))
  expect screened.filter(rude => made.any(word => word.starts_with(rude)))
    == ["slut", "spaz", "cump"]
}

test "every dish can share a menu with the pork chops" {
  menu = Menu {}.with_dish(the_usual) else panic("the menu is empty")
  expect dishes.filter(dish => menu.with_dish(dish) is none) == []
}

test "each table gets a dish of its size, and Table Two gets the pork chops" (seed: u32) {
  var rng = random.new(seed)
  menu = choose([5, 2, 4, 3, 5, 2], edit rng) else panic("there's no such menu")
  expect menu.dishes.map(dish => dish.words().size) == [5, 2, 4, 3, 5, 2]
  expect menu.dishes[1].name == "pork chops"
  expect menu.words == menu.dishes.flat_map(dish => dish.words())
}
