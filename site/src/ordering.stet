// Taking the player's order for Table Two.
import ./kitchen { Evening }
import ./menu {
  Clash, Word, can_share_a_menu, first_vowel, is_vowel, open_alike, split_word, table_two,
}

pub const shortest_word = 3
pub const longest_word = 10

pub type Place = first | second

pub table Flaw     | complaint: Str {
  not_letters      | "can only have the letters a to z"
  too_short        | "needs at least {shortest_word} letters"
  too_long         | "can't have more than {longest_word} letters"
  opens_with_vowel | "can't begin with a, e, i, o or u, or it would have no sound to swap"
  no_vowel         | "needs an a, e, i, o or u"
}

// A sound that's repeated is given as each word spells it.
pub type OrderRefusal =
  | not_two_words
  | flawed(Place, Flaw)
  | same_sound(first: Text, second: Text)
  | sound_taken(ordered: Text, taken: Text)
  | rude_word

// Capitals and extra spaces are ignored.
fn words_of(text: Str) -> List<Text> { text.lower_ascii().words().list().map(word => "{word}") }

// This gives the limits again, so that a mistake in the code's would show.
spec fn is_orderable(word: Str) -> Bool {
  3 <= word.size <= 10
    and (every letter in word.bytes { 'a' <= letter <= 'z' })
    and (any letter in word.bytes { is_vowel(letter) })
    and not is_vowel(word[0])
}

fn flaw_in(word: Str) -> Flaw? {
  claim (result is none) == is_orderable(word)

  if not word.bytes.all(letter => letter is 'a'..='z') { return :not_letters }
  if word.size < shortest_word { return :too_short }
  if word.size > longest_word { return :too_long }
  vowel = first_vowel(word) else return :no_vowel
  if vowel == 0 { :opens_with_vowel } else { none }
}

fn read_word(word: Str, place: Place) -> Word {
  if flaw_in(word) is some(flaw) { fail OrderRefusal.flawed(place, flaw) }
  split_word(word)
}

// Lists the other tables' opening sounds, in alphabetical order.
pub fn taken_sounds(evening: Evening) -> List<Text> {
  (words, at) = (evening.menu.words, evening.start.room.first_word_at(table_two))
  (words[..at] + words[at + 2..]).map(word => word.sound).sorted()
}

// Returns the evening with this dish at Table Two.
pub fn take_order(evening: Evening, text: Str) -> Evening {
  spec typed = words_of(text)
  spec is_a_dish = typed.size == 2 and is_orderable(typed[0]) and is_orderable(typed[1])
  claim succeeds == (is_a_dish and can_share_a_menu(words_with(evening, typed[0], typed[1])))

  // Only two words change, so it's the same puzzle.
  claim if succeeds { result.menu.words == words_with(evening, typed[0], typed[1]) }
  claim if succeeds { identical(result.start, evening.start) }

  [one, other] = words_of(text) else fail OrderRefusal.not_two_words
  (first, second) = (read_word(one, :first), read_word(other, :second))
  ordered = evening.menu.with_order(evening.start.room, table_two, first, second) catch clash {
    fail refusal_for(clash, first, second)
  }

  Evening { ..evening, menu: ordered }
}

spec fn words_with(evening: Evening, first: Str, second: Str) -> [Word] {
  (words, at) = (evening.menu.words, evening.start.room.first_word_at(table_two))
  words[..at] + [split_word(first), split_word(second)] + words[at + 2..]
}

// Puts a clash from the order's side. If its own two words open alike, that's the one to mention.
fn refusal_for(clash: Clash, first: Word, second: Word) -> OrderRefusal {
  match clash {
    :rude_word => :rude_word
    _ if open_alike(first, second) => :same_sound(first.sound, second.sound)
    :repeated_sound(earlier, later) => {
      is_ordered_earlier = earlier == first.sound or earlier == second.sound
      if is_ordered_earlier { :sound_taken(earlier, later) } else { :sound_taken(later, earlier) }
    }
  }
}

// What was typed is on no plate, so this doesn't quote its words.
pub fn OrderRefusal.sentence(self) -> Text {
  match self {
    :not_two_words => "A dish has to be two words."
    :flawed(place, flaw) => "The {place.name} word {flaw.complaint}."
    :same_sound(first, second) => {
      rule = "The two words have to open with different sounds"
      if first == second { return "{rule}." }
      "{rule}, and “{first}” and “{second}” count as the same."
    }
    :sound_taken(ordered, taken) => {
      clash = "Another table's dish already has the opening sound “{taken}”"
      if ordered == taken { return "{clash}, and each can appear only once." }
      "{clash}, and “{ordered}” counts as the same."
    }
    :rude_word => "With that dish on this menu, a swap could make a rude word."
  }
}
