import test_tabs { css, open_tab }
import ./page_helpers { loops, plate, prompt, restore, score, swap }

with test_tabs

test "the evening opens with every word garbled, and chork pops at Table Two" {
  tab = open_tab("/")
  expect tab.count(css(".plate")) == 16 and tab.count(css(".arrow")) == 16
  expect tab.count(css(".carpet")) == 7
  expect tab.is_visible("chork, Table Two") and tab.is_visible("pops, Table Two")
  expect loops(tab) == "4 shut, 2 shut, 2 shut, 2 shut, 6 open"
  expect score(tab) == "0 tips, 0 tips, 18 swaps left"
}

test "picking two words swaps their sounds, and each sound is still drawn once" {
  tab = open_tab("/")
  swap(tab, "dow", "freep")
  expect tab.is_visible("deep, Table Five") and tab.is_visible("frow, Table Six")
  expect tab.texts(css(".sound")).sorted().join(" ") == "b br c ch cr d dr fl fr g gr l m p s sn"
  expect tab.count(css(".arrow")) == 15 and tab.count(css(".plate.by-you")) == 1
  expect loops(tab) == "4 shut, 2 shut, 2 shut, 2 shut, 5 open"
  expect score(tab) == "1 tip, 0 tips, 17 swaps left"
}

test "coins collect a whole loop, which serves both of its tables" {
  tab = open_tab("/")
  restore(tab, "deep fried crab dressed")
  expect tab.count(css(".dinner")) == 0
  restore(tab, "snow")
  expect score(tab) == "6 tips, 0 tips, 13 swaps left"
  expect tab.texts(css(".dinner")) == ["🦑", "🦀"] and tab.count(css(".coin")) == 0
}

test "pointing at a swap says what it would do" {
  tab = open_tab("/")
  tab.hover("Restore deep")
  expect prompt(tab) == "Makes “deep” and “frow”. Splits a word off a loop of 6. Earns 1 tip."
  tab.click(plate("cied"))
  expect tab.texts(css(".partner")) == ["essed", "ow", "ab"]
  tab.hover(plate("dow"))
  expect prompt(tab)
    == "Makes “died” and “cow”. Splits a loop of 6 into 2 and 4. No tip, so your turn ends."
  tab.click(plate("dow"))
  expect loops(tab) == "4 shut, 2 shut, 2 shut, 2 shut, 2 shut, 4 open"
  expect tab.count(css(".on-duty.by-rival")) == 1
}

test "a swap that isn't allowed is explained, and costs nothing" {
  tab = open_tab("/")
  tab.click(plate("chork"))
  expect prompt(tab) == "While a tip is showing, both words have to be in the same open loop."
  restore(tab, "deep fried crab dressed snow")
  tab.click(plate("deep"))
  expect prompt(tab) == "That word is right now, and it stays that way."
  swap(tab, "chork", each("pops", "gead"))
  expect prompt(tab) == "A swap has to be between two tables that a carpet joins."
  expect score(tab) == "6 tips, 0 tips, 13 swaps left"
}

test "a picked word is put down by pressing it again, or by Escape" {
  tab = open_tab("/")
  swap(tab, "dow", "dow")
  expect tab.count(css(".partner")) == 0
  tab.click(plate("dow"))
  expect tab.count(css(".partner")) == 3
  tab.press("escape")
  expect tab.count(css(".partner")) == 0
}

test "the keyboard can make a swap" {
  tab = open_tab("/")
  tab.press_in(plate("dow"), "enter")
  tab.press_in(plate("freep"), "space")
  expect score(tab) == "1 tip, 0 tips, 17 swaps left"
}
