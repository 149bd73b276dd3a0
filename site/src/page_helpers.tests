import test_tabs { BrowserTab, becomes_true, css, open_blank_tab, wait }
import ./helpers { wednesdays_draw }

pub fn open_phone(width: Int, height: Int) -> BrowserTab {
  tab = open_blank_tab()
  tab.add_touch_screen()
  tab.visit("/")
  tab.resize(width, height)
  wait(1s)
  tab
}

pub fn expect_dialog_to_fit(tab: BrowserTab, width: Int, height: Int) {
  box = tab.bounding_box(css("dialog"))
  expect box.x >= 0.0 and box.x + box.width <= F64(width)
  expect box.y >= 0.0 and box.y + box.height <= F64(height)
}

pub fn plate(word: Str) -> Text { css(".plate[aria-label^='{word},']") }

pub fn swap(tab: BrowserTab, first: Str, second: Str) {
  tab.click(plate(first))
  tab.click(plate(second))
}

// Presses the coin that restores each of these words, in turn.
pub fn restore(tab: BrowserTab, words: Str) {
  for word in words.split(' ') { tab.click("Restore {word}") }
}

pub fn choose_option(tab: BrowserTab, option: Str) {
  tab.click("Options")
  tab.click(option)
}

pub fn order(tab: BrowserTab, dish: Str) {
  choose_option(tab, "Order for Table Two")
  tab.type("Dish", dish)
  tab.click("Order")
}

pub fn press_pot_luck(tab: BrowserTab) { tab.click(css("button", text: "Pot luck")) }

// Names the evening and the red waiter.
pub fn chosen(tab: BrowserTab) -> Text {
  pressed = tab.texts(css(".calendar [aria-pressed='true']")).join("")
  "{pressed} against {tab.texts(css(".by-rival .name")).join("")}"
}

pub fn wait_for_pot_luck(tab: BrowserTab) {
  expect becomes_true(30s, () => tab.count(css("[aria-busy='true']")) == 0)
  expect chosen(tab).starts_with("Pot luck") and tab.texts(css(".evening h2")) == ["Pot luck"]
}

pub fn choose_by_label(tab: BrowserTab, label: Str) {
  match label {
    "Pot luck" => press_pot_luck(tab)
    "Play a friend" | "Play Spooner" => choose_option(tab, label)
    else => tab.click(label)
  }
}

pub fn is_asking(tab: BrowserTab) -> Bool { tab.is_visible("Leave this game?") }

pub fn prompt(tab: BrowserTab) -> Text { tab.texts(css(".prompt")).join("") }

pub fn score(tab: BrowserTab) -> Text { tab.texts(css(".tips, .swaps-left")).join(", ") }

pub fn loops(tab: BrowserTab) -> Text { tab.texts(css(".loops li")).join(", ") }

pub fn hint(tab: BrowserTab) -> Text {
  tab.click("Hint")
  expect becomes_true(30s, () => prompt(tab).starts_with("Try"))
  prompt(tab)
}

pub fn wait_for_spooner(tab: BrowserTab) {
  expect prompt(tab) == "Monsieur Spooner is serving…"
  expect becomes_true(30s, () => prompt(tab) != "Monsieur Spooner is serving…")
}

// On Monday, this takes the open loop of 6, and then opens a loop of 4 for the other waiter.
pub fn open_the_pork_chops(tab: BrowserTab) {
  restore(tab, "deep fried crab dressed calamari")
  swap(tab, "chork", "sango")
}

// Spooner hands back the loop of 4, and gets the last loop of 6 for it.
pub fn win_monday(tab: BrowserTab) {
  open_the_pork_chops(tab)
  wait_for_spooner(tab)
  restore(tab, "pork chops")
  swap(tab, "bame", "gead")
  wait_for_spooner(tab)
}

pub fn follow_the_hints(tab: BrowserTab) {
  while tab.count(css(".result")) == 0 {
    if tab.is_disabled("Hint") {
      wait_for_spooner(tab)
      continue
    }

    pieces = hint(tab).replace("“", "|").replace("”", "|")
    words = pieces.split('|').list()
    swap(tab, words[1], words[3])
  }
}

// Plays each step in turn. A step is "restore WORD…", two words to swap, or "wait" for Spooner.
pub fn play_out(tab: BrowserTab, steps: [Str]) {
  for step in steps {
    match step.cut(' ') {
      ("wait", none) => wait_for_spooner(tab)
      ("restore", some(words)) => restore(tab, words)
      (first, second) => swap(tab, first, second else panic("a swap needs two words"))
    }
  }
}

pub fn draw_on_wednesday(tab: BrowserTab) {
  tab.click("Wednesday")
  for at, words in wednesdays_draw {
    play_out(tab, [words])

    // Your fifth and seventh swaps are the ones that earn no tip.
    if at is 4 | 6 { wait_for_spooner(tab) }
  }

  expect tab.is_visible("It's a draw, 7 all")
}

pub fn summary(tab: BrowserTab) -> Text { tab.texts(css(".summary")).join("") }

pub fn wait_for_review(tab: BrowserTab) {
  expect summary(tab) == "Working it out…"
  expect becomes_true(30s, () => summary(tab).starts_with("With best play"))
}

pub fn go_over_the_game(tab: BrowserTab) {
  tab.click("Go over the game")
  wait_for_review(tab)
}
