import test_tabs { css, open_tab, wait }
import ./page_helpers {
  choose_option, loops, open_the_pork_chops, plate, play_out, prompt, restore, score, swap,
  win_monday,
}

with test_tabs

test "the evening opens with every word garbled, and chork pops at Table Two" {
  tab = open_tab("/")
  expect tab.count(css(".plate")) == 16 and tab.count(css(".arrow")) == 16
  expect tab.count(css(".carpet")) == 7
  expect tab.is_visible("chork, Table Two") and tab.is_visible("pops, Table Two")
  expect loops(tab) == "4 shut, 2 shut, 2 shut, 2 shut, 6 open"
  expect score(tab) == "0 tips, 0 tips, 18 swaps left"
}

test "picking two words swaps their sounds, and each sound is still drawn once" {
  tab = open_tab("/")
  swap(tab, "dow", "freep")
  expect tab.is_visible("deep, Table Five") and tab.is_visible("frow, Table Six")
  expect tab.texts(css(".sound")).sorted().join(" ") == "b br c ch cr d dr fl fr g gr l m p s sn"
  expect tab.count(css(".arrow")) == 15 and tab.count(css(".plate.by-you")) == 1
  expect loops(tab) == "4 shut, 2 shut, 2 shut, 2 shut, 5 open"
  expect score(tab) == "1 tip, 0 tips, 17 swaps left"
}

test "coins collect a whole loop, which serves both of its tables" {
  tab = open_tab("/")
  restore(tab, "deep fried crab dressed")
  expect tab.count(css(".dinner")) == 0
  restore(tab, "calamari")
  expect score(tab) == "6 tips, 0 tips, 13 swaps left"
  expect tab.texts(css(".dinner")) == ["🦑", "🦀"] and tab.count(css(".coin")) == 0
}

test "pointing at a swap says what it would do" {
  tab = open_tab("/")
  tab.hover("Restore deep")
  expect prompt(tab) == "Makes “deep” and “frow”. Splits a word off a loop of 6. Earns 1 tip."
  tab.click(plate("cied"))
  expect tab.texts(css(".partner")) == ["essed", "ow", "ab"]
  tab.hover(plate("dow"))
  expect prompt(tab)
    == "Makes “died” and “cow”. Splits a loop of 6 into 2 and 4. No tip, so your turn ends."
  tab.click(plate("dow"))
  expect loops(tab) == "4 shut, 2 shut, 2 shut, 2 shut, 2 shut, 4 open"
  expect tab.count(css(".on-duty.by-rival")) == 1
}

test "a swap that isn't allowed is explained, and costs nothing" {
  tab = open_tab("/")
  tab.click(plate("chork"))
  expect prompt(tab) == "While a tip is showing, both words have to be in the same open loop."
  restore(tab, "deep fried crab dressed calamari")
  tab.click(plate("deep"))
  expect prompt(tab) == "That word is right now, and it stays that way."
  swap(tab, "chork", each("pops", "gead"))
  expect prompt(tab) == "A swap has to be between two tables that a carpet joins."
  expect score(tab) == "6 tips, 0 tips, 13 swaps left"
}

test "a picked word is put down by pressing it again, or by Escape" {
  tab = open_tab("/")
  swap(tab, "dow", "dow")
  expect tab.count(css(".partner")) == 0
  tab.click(plate("dow"))
  expect tab.count(css(".partner")) == 3
  tab.press("escape")
  expect tab.count(css(".partner")) == 0
}

test "the keyboard can make a swap" {
  tab = open_tab("/")
  tab.press_in(plate("dow"), "enter")
  tab.press_in(plate("freep"), "space")
  expect score(tab) == "1 tip, 0 tips, 17 swaps left"
}

test "Spooner hands back a short loop, and a whole evening adds up" {
  tab = open_tab("/")
  win_monday(tab)
  expect score(tab) == "10 tips, 6 tips, 3 swaps left"
  expect prompt(tab) == "Every table is served. You win, 10 to 6."
  expect tab.count(css(".plate.by-you")) == 10 and tab.count(css(".plate.by-rival")) == 6
  expect tab.count(css(".arrow")) == 0 and tab.is_disabled("Hint")
}

test "the README's win on Monday runs as shown" {
  tab = open_tab("/")
  swap(tab, "freep", "dow")
  expect tab.is_visible("deep, Table Five") and score(tab) == "1 tip, 0 tips, 17 swaps left"
  play_out(tab, ["cied frow", "cralamari drab", "dralamari snessed", "snalamari cow"])
  expect score(tab) == "6 tips, 0 tips, 13 swaps left" and tab.count(css(".coin")) == 0
  swap(tab, "chork", "sango")
  expect loops(tab) == "4 shut, 4 open, 2 shut"
  play_out(tab, ["wait", "sork porbet", "mops chango", "bame gead", "wait"])
  expect tab.is_visible("You win, 10 to 6") and tab.count(css("blockquote")) == 1
}

test "nobody can take a tip while it's Spooner's turn" {
  tab = open_tab("/")
  open_the_pork_chops(tab)
  expect tab.is_disabled("Restore chops")
  tab.fire_event("Restore chops", "click")
  expect score(tab) == "6 tips, 0 tips, 12 swaps left"
}

test "taking back undoes Spooner's reply too, or stops him before he makes it" {
  tab = open_tab("/")
  open_the_pork_chops(tab)
  wait(each(0s, 1s, 5s))
  tab.click("Take back")
  wait(5s)
  expect score(tab) == "6 tips, 0 tips, 13 swaps left"
  expect tab.is_visible("chork, Table Two")
}

test "starting over drops a half-made swap" {
  tab = open_tab("/")
  restore(tab, "deep")
  tab.click(plate("cied"))
  tab.click("Start over")
  expect score(tab) == "0 tips, 0 tips, 18 swaps left"
  expect tab.count(css(".partner")) == 0 and tab.is_disabled("Take back")
}

test "a hint marks two words and counts the tips already earned, and goes after the swap" {
  tab = open_tab("/")
  restore(tab, "deep fried")
  tab.click("Hint")
  wait(1s)
  expect prompt(tab)
    == "Try “cralamari” and “drab”. If you both play your best from here, you win by 4."
  expect tab.texts(css(".hinted")) == ["alamari", "ab"]
  swap(tab, "cralamari", "drab")
  expect tab.count(css(".hinted")) == 0
}

test "a hint that's overtaken by a swap never shows" {
  tab = open_tab("/")
  tab.click("Hint")
  restore(tab, "crab")
  wait(1s)
  expect tab.count(css(".hinted")) == 0
}

test "a friend makes Red's swaps, and can't swap straight back" {
  tab = open_tab("/")
  choose_option(tab, "Play a friend")
  open_the_pork_chops(tab)
  wait(5s)
  expect prompt(tab).starts_with("Red's turn.")
  swap(tab, "sork", "chango")
  expect prompt(tab) == "Those two were just swapped, and can't be swapped straight back."
  restore(tab, "chops sorbet")
  tab.click("Take back")
  expect score(tab) == "6 tips, 1 tip, 11 swaps left"
  expect tab.texts(css(".waiter .name")) == ["Blue", "Red"]
}

test "reading the rules leaves the game as it was" {
  tab = open_tab("/")
  restore(tab, "deep")
  tab.click("How to play")
  expect tab.is_visible("Spooner's secret") and tab.is_visible("Going over the game")
  expect tab.is_visible("Ordering a dish of your own")
  tab.click("To the tables")
  expect not tab.is_visible("Spooner's secret") and score(tab) == "1 tip, 0 tips, 17 swaps left"
}

test "the chimes stay off after a reload" {
  tab = open_tab("/")
  tab.click("Options")
  expect tab.is_checked("Chimes")
  tab.click("Chimes")
  tab.reload()
  tab.click("Options")
  expect not tab.is_checked("Chimes")
}
