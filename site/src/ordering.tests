import ./helpers { Deal, plates, rude_words, screened }
import ./menu { Dish }
import ./week { Night }

fn served_at_table_two(night: Night, text: Str) -> List<Text> {
  ordered = take_order(night.evening(), text)
  ordered.start.room.words_at(1).map(word => plates(ordered, ordered.start)[word])
}

fn why_refused(night: Night, text: Str) -> Text? {
  _ = take_order(night.evening(), text) catch refusal { return refusal.sentence() }
  none
}

test "an order takes the pork chops' place, whatever its capitals and spaces" {
  monday = Night.monday.evening()
  ordered = take_order(monday, each("jumbo waffles", "  Jumbo   WAFFLES ", "jumbo\twaffles"))
  usual = plates(monday, monday.start)
  expect plates(ordered, ordered.start) == usual[..4] + ["wumbo", "jaffles"] + usual[6..]
  expect ordered.menu.dishes[1] == Dish { name: "jumbo waffles", picture: "🍽️" }
}

test "a word can have as few as 3 letters, or as many as 10" {
  expect served_at_table_two(:monday, "strawberry jam") == ["jawberry", "stram"]
}

test "each refusal says why" {
  (text, why) = each(
    ("   ", "A dish has to be two words."),
    ("hot turkey jelly", "A dish has to be two words."),
    ("jo waffles", "The first word needs at least 3 letters."),
    ("jumbo watermelons", "The second word can't have more than 10 letters."),
    ("turkey j3lly", "The second word can only have the letters a to z."),
    ("jalapeñoño waffles", "The first word can only have the letters a to z."),
    (
      "iced waffles",
      "The first word can't begin with a, e, i, o or u, or it would have no sound to swap.",
    ),
    ("turkey why", "The second word needs an a, e, i, o or u."),
    ("turkey toast", "The two words have to open with different sounds."),
    (
      "mushy peas",
      "Another table's dish already has the opening sound “m”, and each can appear only once.",
    ),
    (
      "turkey flan",
      "Another table's dish already has the opening sound “fl”, and each can appear only once.",
    ),
  )
  expect why_refused(:monday, text) == why
}

test "an order that's wrong in two ways is refused for the first" {
  (text, why) = each(
    ("mango mousse", "The two words have to open with different sounds."),
    ("flaky flan", "The two words have to open with different sounds."),
    ("jo apples", "The first word needs at least 3 letters."),
  )
  expect why_refused(:monday, text) == why
}

// Read from Table One on, the menu has the sound that's named twice before it has any other twice.
test "an order is refused for the first repeat on the menu, and only then as rude" {
  (text, sound) =
    each(("mushy gravy", "gr"), ("dal mash", "m"), ("lemon flan", "l"), ("spaz mash", "m"))
  expect why_refused(:monday, text)
    == "Another table's dish already has the opening sound “{sound}”, and each can appear only once."
}

// These are rude as typed, between their own words, by Monday's c, and on Monday's "uttered".
test "an order that could put a rude word on a plate is refused" {
  text = each("spaz jelly", "venison pie", "cheese jumplings", "sloe jelly")
  expect take_order(Night.monday.evening(), text) fails :rude_word
}

test "an innocent order that would be served as an obscenity is refused" {
  (night, text) = each(
    (Night.monday, "pitta shawarma"),
    (Night.monday, "wild shank"),
    (Night.monday, "tuck fish"),
    (Night.wednesday, "crispy duck"),
    (Night.friday, "figgy pudding"),
  )
  expect take_order(night.evening(), text) fails :rude_word
}

test "Tuesday has no w, so it takes a lamb shank" {
  expect served_at_table_two(:tuesday, "lamb shank") == ["shamb", "frank"]
}

test "a sound in another spelling is refused, and the sentence gives both" {
  (night, text, one, other) = each(
    (Night.monday, "kale pie", "k", "c"),
    (Night.monday, "quail pie", "q", "c"),
    (Night.monday, "krill pie", "kr", "cr"),
    (Night.monday, "turkey phlan", "phl", "fl"),
    (Night.wednesday, "pho wontons", "ph", "f"),
  )
  expect why_refused(night, text)
    == "Another table's dish already has the opening sound “{other}”, and “{one}” counts as the same."
}

test "an order's own two words can't spell one sound in two ways" {
  (night, text, one, other) = each(
    (Night.monday, "white wine", "wh", "w"),
    (Night.wednesday, "kale curry", "k", "c"),
    (Night.wednesday, "quail kebab", "q", "k"),
  )
  expect why_refused(night, text)
    == "The two words have to open with different sounds, and “{one}” and “{other}” count as the same."
}

test "plates keep the letters that were typed" {
  expect served_at_table_two(:monday, "pho wontons") == ["wo", "phontons"]
  expect served_at_table_two(:wednesday, "kale pie") == ["pale", "kie"]
  expect served_at_table_two(:wednesday, "quail pie") == ["puail", "qie"]
}

test "the dish that's being replaced clashes with nothing" {
  venison = take_order(Night.monday.evening(), "venison chili")
  expect take_order(venison, "pear vol").menu.dishes[1].name == "pear vol"
}

test "ordering pork chops brings back the usual evening" (deal: Deal) {
  usual = deal.evening()
  expect take_order(take_order(usual, "cheese pie"), " Pork CHOPS") == usual
}

// The order brings a screened word whole, or both halves, or one half for another table's other.
test "no order that's taken lets a swap make a screened word" (deal: Deal) {
  usual = deal.evening()
  for rude in screened {
    Word { sound, ending } = split_word(rude)
    for (one, other) in [
      ("{rude}y", "zzozz"),
      ("{sound}ozz", "zz{ending}y"),
      ("zvozz", "zz{ending}y"),
      ("{sound}ozz", "zzozz"),
    ] {
      for text in ["{one} {other}", "{other} {one}"] {
        taken = take_order(usual, text) catch _ { continue }
        expect rude_words(taken.menu.words) == []
      }
    }
  }
}

type Sound = b | c | ch | cr | f | k | kr | m | p | ph | q | sk | sl | sp | sq | t | w | wh | zz
type Ending = ango | azzle | enison | umplings | urkey | utter

test "a sound is refused as taken just when it's listed" (deal: Deal) {
  usual = deal.evening()
  sounds = usual.menu.words.map(word => word.sound) + ["t", "w", "zz"]
  refused = sounds.filter(sound => {
    _ = take_order(usual, "{sound}ozz zvozz") catch refusal { return refusal is :sound_taken(_, _) }

    false
  })

  expect Set.of(refused) == Set.of(taken_sounds(usual))
}

table as_heard(sound: Str) -> Str {
  "k" or "q"   => "c"
  "kr"         => "cr"
  "sk" or "sq" => "sc"
  "ph"         => "f"
  "wh"         => "w"
  else         => sound
}

test "an order is taken just when its menu has no repeated sound and nothing rude" (
  deal: Deal,
  first: (Sound, Ending),
  second: (Sound, Ending),
) {
  usual = deal.evening()
  ordered =
    [first, second].map(((sound, ending)) => Word { sound: sound.name, ending: ending.name })
  wanted = usual.menu.words.map(word => match word.text() {
    "pork" => ordered[0]
    "chops" => ordered[1]
    else => word
  })

  is_rude = not rude_words(wanted).is_empty()
  has_repeat = Set.of(wanted.map(word => "{as_heard(word.sound)}")).size < wanted.size

  text = "{ordered[0].text()} {ordered[1].text()}"
  if is_rude or has_repeat {
    expect take_order(usual, text) fails :same_sound(_, _) | :sound_taken(_, _) | :rude_word
  } else {
    taken = take_order(usual, text).menu
    expect taken.words == wanted and taken.dishes.flat_map(dish => dish.words()) == wanted
  }
}
