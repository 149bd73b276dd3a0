import test_tabs { BrowserTab, css }

pub fn plate(word: Str) -> Text { css(".plate[aria-label^='{word},']") }

pub fn swap(tab: BrowserTab, first: Str, second: Str) {
  tab.click(plate(first))
  tab.click(plate(second))
}

// Presses the coin that restores each of these words, in turn.
pub fn restore(tab: BrowserTab, words: Str) {
  for word in words.split(' ') { tab.click("Restore {word}") }
}

pub fn prompt(tab: BrowserTab) -> Text { tab.texts(css(".prompt")).join("") }

pub fn score(tab: BrowserTab) -> Text { tab.texts(css(".tips, .swaps-left")).join(", ") }

pub fn loops(tab: BrowserTab) -> Text { tab.texts(css(".loops li")).join(", ") }
