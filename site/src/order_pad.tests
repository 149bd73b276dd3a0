import test_tabs { css, open_tab, wait }
import ./page_helpers {
  draw_on_wednesday, loops, open_the_pork_chops, restore, score, swap, wait_for_spooner, win_monday,
}

with test_tabs

test "the pad has each swap, what it did to the loops, and its tips" {
  tab = open_tab("/")
  win_monday(tab)
  expect tab.has_text(css(".order-pad li:first-child"), "You made “deep” and “frow”")
  expect tab.texts(css(".line small"))[3..8] == [
    "Splits a word off a loop of 3",
    "Finishes a loop",
    "Joins loops of 2 and 2 into one of 4",
    "Splits a loop of 4 into 2 and 2",
    "Finishes a loop",
  ]
  expect tab.texts(css(".by-you .earned")).join("") == "+1+1+1+1+2+2+2"
  expect tab.texts(css(".by-rival .earned")).join("") == "+1+1+1+1+2"
}

test "Spooner keeps a sacrifice to himself until it has played out" {
  tab = open_tab("/")
  open_the_pork_chops(tab)
  wait_for_spooner(tab)
  expect tab.count(css("blockquote")) == 0
}

test "the loops and tips that Spooner quotes are those of the boards that he shows" {
  tab = open_tab("/")
  win_monday(tab)
  expect tab.texts(css("blockquote")) == [
    "On swap 7 I passed up a tip and left you loops of 2 and 2. "
      + "You took 4 tips, but then you had to open a loop of 6. From that I took 6 tips.",
  ]

  tab.click("Show the gift")
  expect loops(tab) == "4 shut, 2 open, 2 open, 2 shut"
  expect score(tab) == "6 tips, 0 tips, 11 swaps left"
  tab.click("Show the prize")
  expect loops(tab) == "6 open" and tab.count(css(".arrow")) == 6
  expect score(tab) == "10 tips, 0 tips, 8 swaps left"
  tab.click("Back to the game")
  expect score(tab) == "10 tips, 6 tips, 3 swaps left"
}

test "Spooner tells you of a shorter loop that you could have opened" {
  tab = open_tab("/")
  draw_on_wednesday(tab)
  expect tab.texts(css("blockquote")) == [
    "On swap 7 I passed up a tip and left you a loop of 2. "
      + "You took 2 tips, and then you opened a loop of 6, "
      + "though you could have opened a loop of 5. From the loop of 6 I took 6 tips.",
  ]
}

test "Spooner explains shutting a loop, and shows the split" {
  set_time_limit(120s)
  tab = open_tab("/")
  tab.click("Saturday")
  swap(tab, "mops", "stelt")
  swap(tab, "stops", "dacked")
  swap(tab, "chork", "pacon")
  swap(tab, "dops", "chacon")
  swap(tab, "bouble", "spoth")
  wait_for_spooner(tab)
  expect tab.count(css(".line")) == 7 and tab.count(css("blockquote")) == 0
  swap(tab, "bouble", "bromato")
  wait_for_spooner(tab)
  expect tab.texts(css("blockquote")) == [
    "On swap 7 I passed up a tip and split a loop of 4 into shut loops of 2 and 2. "
      + "You then had to open a loop of 4. From that I took 4 tips.",
  ]

  expect tab.texts(css(".sacrifices button")) == ["Show the split", "Show the prize"]
  tab.click("Show the split")
  expect loops(tab) == "3 shut, 4 shut, 4 shut, 2 shut, 2 shut"
  tab.click("Show the prize")
  expect loops(tab) == "3 shut, 4 shut, 4 shut, 4 open"
}

test "taking back a swap takes back the explanation, even while its board is on show" {
  tab = open_tab("/")
  win_monday(tab)
  tab.click("Show the prize")
  tab.click("Take back")
  expect tab.count(css("blockquote")) == 0 and tab.count(css(".line")) == 9
  expect loops(tab) == "4 shut, 2 shut"
}

test "nothing can be swapped on a board from the past" {
  tab = open_tab("/")
  restore(tab, "deep fried")
  tab.click(css(".order-pad li:first-child button"))
  tab.fire_event("Restore crab", "click")
  tab.press("escape")
  expect score(tab) == "2 tips, 0 tips, 16 swaps left"
}

test "Spooner waits while you look back" {
  tab = open_tab("/")
  open_the_pork_chops(tab)
  tab.click(css(".order-pad li:first-child button"))
  wait(5s)
  expect tab.count(css(".line")) == 6
  tab.click("Back to the game")
  wait_for_spooner(tab)
  expect tab.count(css(".line")) == 7
}
