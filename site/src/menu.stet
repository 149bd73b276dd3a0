// The dishes, and how an evening's menu is chosen from them.
import random { Rng }
import ./board { Board }
import ./room { Room }

// "chops" has the sound "ch" and the ending "ops".
pub data Word { sound: Text, ending: Text }

pub fn Word.text(self) -> Text { @sound + @ending }

// Spelling can't settle every sound, so this is all that's done before two openings are compared.
fn respelled(sound: Str) -> Text {
  sound.replace("k", "c").replace("q", "c").replace("ph", "f").replace("wh", "w")
}

pub fn open_alike(one: Word, other: Word) -> Bool { respelled(one.sound) == respelled(other.sound) }

// The sound is all of the letters before the word's first vowel.
spec fn is_cut_at_first_vowel(word: Word) -> Bool {
  (every letter in word.sound.bytes { not is_vowel(letter) })
    and word.ending.size > 0
    and is_vowel(word.ending[0])
}

pub spec fn is_vowel(letter: u8) -> Bool { letter is 'a' | 'e' | 'i' | 'o' | 'u' }

// This is a short list, and no promise about other words.
const rude_beginnings: List<Text> = [
  "penis", "slut", "spaz", "cump", "fuck", "shit", "cunt", "twat", "wank", "piss", "fagg", "nigg",
]

spec fn is_polite(word: Word) -> Bool {
  opaque

  every beginning in rude_beginnings { not word.text().starts_with(beginning) }
}

// Whether one word's sound would be rude on the other's ending.
fn makes_rude(one: Word, other: Word) -> Bool {
  claim result == not is_polite(Word { sound: one.sound, ending: other.ending })

  served = one.sound + other.ending
  rude_beginnings.any(beginning => served.starts_with(beginning))
}

pub data Dish { name: Text, picture: Text }

// Table Two is a regular, and has the usual unless the player orders for it. Tables count from 0.
pub const table_two = 1
pub const the_usual = Dish { name: "pork chops", picture: "🍖" }

// Each line has a picture and then a dish. menu.tests says what a new one has to avoid.
const dish_list: Str = embed "dishes.txt"
const dishes: List<Dish> = dish_list.lines().map(read_dish)

fn read_dish(line: Str) -> Dish {
  (picture, name) = line.cut(' ')
  Dish { name: name else panic("a dish has no name"), picture }
}

pub fn Dish.words(self) -> List<Word> { @name.split(' ').list().map(split_word) }

pub fn first_vowel(word: Str) -> Int? { word.bytes.find_where(letter => "aeiou".has(letter)) }

pub fn split_word(word: Str) -> Word {
  claim result.text() == word and is_cut_at_first_vowel(result)

  vowel = first_vowel(word) else panic("a word has no vowel")
  Word { sound: word[..vowel], ending: word[vowel..] }
}

// The dishes go table by table, and so do their words.
pub type Menu { pub readonly dishes: List<Dish> = [], pub readonly words: List<Word> = [] }
  claim every word in @words { is_cut_at_first_vowel(word) }
  // No two words open with the same sound, so each sound has just one home.
  claim every later in 0..@words.size {
    every earlier in 0..later { not open_alike(@words[earlier], @words[later]) }
  }
  // Any sound can land on any ending.
  claim every one in @words {
    every other in @words { is_polite(Word { sound: one.sound, ending: other.ending }) }
  }

// Returns a word as the kitchen has left it on this board.
pub fn Menu.as_served(self, board: Board, word: Int) -> Word {
  claim is_polite(result)

  Word { sound: @words[board.sounds[word]].sound, ending: @words[word].ending }
}

// On the plates, each of the menu's sounds is served just once, and a word reads right just if the
// board has it restored.
pub proof fn each_sound_is_served_once(menu: Menu, board: Board, word: Int, other: Int) {
  require menu.words.size == board.size() and board.has(word) and board.has(other)

  spec served = menu.as_served(board, word)
  claim any plate in 0..board.size() {
    menu.as_served(board, plate).sound == menu.words[word].sound
  }

  claim open_alike(served, menu.as_served(board, other)) == (word == other)
  claim (served == menu.words[word]) == board.is_restored(word)
}

// Why some words can't share a menu. A sound that's repeated is given as each word spells it.
pub type Clash = repeated_sound(earlier: Text, later: Text) | rude_word

pub spec fn can_share_a_menu(words: [Word]) -> Bool {
  not repeats_a_sound(words) and not could_be_rude(words)
}

spec fn repeats_a_sound(words: [Word]) -> Bool {
  any later in 0..words.size {
    any earlier in 0..later { open_alike(words[earlier], words[later]) }
  }
}

spec fn could_be_rude(words: [Word]) -> Bool {
  any one in words {
    any other in words {
      not is_polite(Word { sound: one.sound, ending: other.ending })
    }
  }
}

// Finds the first word that repeats a sound, or else any that could be rude. The words before
// `start` already share a menu, so they aren't compared with each other again.
fn find_clash(words: [Word], start: Size) -> Clash? {
  proved require start <= words.size and can_share_a_menu(words[..start])
  claim (result is none) == can_share_a_menu(words)

  for at in start..words.size {
    earlier = words[..at].first_where(other => open_alike(other, words[at])) else continue
    return :repeated_sound(earlier.sound, words[at].sound)
  }

  for at in start..words.size {
    word = words[at]
    if words[..=at].any(other => makes_rude(word, other) or makes_rude(other, word)) {
      return :rude_word
    }
  }

  none
}

// Gives the next table this dish, or returns none if it would clash.
fn Menu.with_dish(self, dish: Dish) -> Menu? {
  words = @words + dish.words()
  if find_clash(words, @words.size) is not none { return none }
  Menu { dishes: @dishes + [dish], words }
}

// Replaces a table's dish of two words with one of these two, or fails with the clash.
pub fn Menu.with_order(self, room: Room, table: Size, first: Word, second: Word) -> Menu {
  require table < @dishes.size and room.first_word_at(table) + 2 <= @words.size
  proved require is_cut_at_first_vowel(first) and is_cut_at_first_vowel(second)

  spec start = room.first_word_at(table)
  spec wanted = @words[..start] + [first, second] + @words[start + 2..]
  claim succeeds == can_share_a_menu(wanted)
  claim if succeeds {
    result.words == wanted and result.dishes.size == @dishes.size
  }

  claim if succeeds {
    every other, dish in @dishes { other == table or result.dishes[other] == dish }
  }

  at = room.first_word_at(table)
  words = @words[..at] + [first, second] + @words[at + 2..]
  if find_clash(words, at) is some(clash) { fail clash }
  var served = @dishes
  served[table] = ordered_dish("{first.text()} {second.text()}")
  Menu { dishes: served, words }
}

fn ordered_dish(name: Str) -> Dish {
  if name == the_usual.name { the_usual } else { Dish { name, picture: "🍽️" } }
}

// Chooses a dish of the given number of words for each table, or returns none if there's no way.
pub fn choose(sizes: [Int], edit rng: Rng) -> Menu? {
  var choices = dishes
  rng.shuffle(edit choices)
  complete(Menu {}, sizes, choices)
}

fn complete(menu: Menu, sizes: [Int], choices: [Dish]) -> Menu? {
  table = menu.dishes.size
  size = sizes.get(table) else return menu
  if table == table_two {
    return complete(try menu.with_dish(the_usual), sizes, choices)
  }

  for dish in choices {
    if dish.words().size != size { continue }
    longer = menu.with_dish(dish) else continue
    if complete(longer, sizes, choices) is some(whole) { return whole }
  }

  none
}
