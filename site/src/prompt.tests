import test_tabs { css, open_tab }
import ./page_helpers { choose_option, hint, open_the_pork_chops, plate, play_out, prompt, restore }

with test_tabs

test "the line says what to do at first, while a tip is showing, and when none is" {
  tab = open_tab("/")
  expect prompt(tab)
    == "Each arrow shows where a sound belongs. Press a coin to send one home, or pick two words to swap."
  restore(tab, "deep")
  expect prompt(tab)
    == "Press a coin to send a sound home for a tip, or pick two words to split the loop another way."
  restore(tab, "fried crab dressed calamari")
  expect prompt(tab)
    == "No tip is showing. Pick two words at neighboring tables, and open a loop for the other waiter."
}

test "with a friend, the line says whose turn it is, and a hint is from that waiter's side" {
  tab = open_tab("/")
  choose_option(tab, "Play a friend")
  expect prompt(tab).starts_with("Blue's turn. Each arrow shows")
  open_the_pork_chops(tab)
  expect hint(tab)
    == "Try “pops” and “morbet”. If you both play your best from here, you lose by 4."
}

test "a stranded word can't be picked, and service ends when only such words are left" {
  tab = open_tab("/")
  choose_option(tab, "Play a friend")
  open_the_pork_chops(tab)
  _ = hint(tab)
  restore(tab, "chops pork")
  tab.click(plate("sango"))
  expect tab.count(css(".plate[aria-pressed='true']")) == 0
  expect prompt(tab)
    == "That table's neighbors have all been served, so there's nobody left to swap with."
  play_out(tab, ["bame gead", "restore garlic bread"])
  expect tab.texts(css(".swaps-left")) == ["7 swaps left"]
  expect prompt(tab)
    == "The garbled words that remain have no neighbors left to swap with. Blue wins, 8 to 2."
}
