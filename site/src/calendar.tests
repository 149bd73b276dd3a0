import test_tabs { css, open_tab }
import ./page_helpers {
  choose_option, follow_the_hints, loops, play_out, press_pot_luck, prompt, restore, score, swap,
  wait_for_pot_luck, wait_for_spooner, win_monday,
}

with test_tabs

test "an unaided win earns a star, and the page reopens at the next night" {
  tab = open_tab("/")
  win_monday(tab)
  expect tab.is_visible("Monday, starred")
  expect tab.is_visible("Everyone got what they ordered, even Table Two.")
  if each(true, false) { tab.reload() } else { tab.click("On to Tuesday") }
  expect tab.is_visible("Tuesday night") and tab.is_visible("Monday, starred")
  expect loops(tab) == "5 open, 5 shut, 2 shut" and score(tab) == "0 tips, 0 tips, 14 swaps left"
}

test "a win after taking back earns no star, unless the night was started over" {
  set_time_limit(120s)
  tab = open_tab("/")
  restore(tab, "crab")
  tab.click("Take back")
  win_monday(tab)
  expect tab.is_visible("Monday, won")
  tab.click("Start over")
  win_monday(tab)
  expect tab.is_visible("Monday, starred")
}

test "following the hints wins by the margin that they promise, but earns no star" {
  set_time_limit(120s)
  tab = open_tab("/")
  tab.click("Thursday")
  follow_the_hints(tab)
  expect tab.is_visible("You win, 12 to 8") and tab.is_visible("Thursday, won")
}

test "wins in two tabs that are open at once are both kept" {
  set_time_limit(120s)
  (first, second) = (open_tab("/"), open_tab("/"))
  second.click("Tuesday")
  win_monday(first)
  follow_the_hints(second)
  first.reload()
  expect first.is_visible("Monday, starred") and first.is_visible("Tuesday, won")
  expect first.is_visible("Wednesday night")
}

test "Saturday ends when its swaps run out" {
  set_time_limit(120s)
  tab = open_tab("/")
  tab.click("Saturday")
  follow_the_hints(tab)
  expect prompt(tab) == "The swaps have run out. You win, 9 to 4."
  expect tab.count(css(".line")) == 13 and tab.count(css(".ticket.spent")) == 13
  expect tab.count(css(".coin")) == 0
}

test "greed loses on Tuesday, and a loss leaves no mark" {
  tab = open_tab("/")
  tab.click("Tuesday")
  restore(tab, "fried calamari pork deep")
  swap(tab, "hoked", "rame")
  wait_for_spooner(tab)
  expect tab.is_visible("Spooner wins, 7 to 5") and tab.count(css(".mark")) == 0
  tab.click("Try again")
  expect score(tab) == "0 tips, 0 tips, 14 swaps left"
}

test "beating a friend leaves no mark, and a stranded table's dinner is named" {
  tab = open_tab("/")
  choose_option(tab, "Play a friend")
  restore(tab, "deep fried crab dressed calamari")
  swap(tab, "chork", "sango")
  restore(tab, "chops pork")
  swap(tab, "bame", "gead")
  restore(tab, "garlic bread")
  expect tab.is_visible("Blue wins, 8 to 2") and tab.count(css(".mark")) == 0
  expect tab.texts(css(".result p"))
    == ["Table One got “bame flilled luttered grobster.” Table Three got “sango morbet.”"]
}

test "when Red beats a friend, the card offers the next night, and no night is marked" {
  tab = open_tab("/")
  tab.click("Tuesday")
  choose_option(tab, "Play a friend")
  play_out(tab, [
    "restore fried calamari pork deep", "hoked rame", "hame smaddock", "gloast roked",
    "sazed gloked", "malmon soked", "flaple moked", "smame floked",
  ])
  expect prompt(tab) == "Every table is served. Red wins, 7 to 5."
  expect tab.texts(css(".result button")) == ["On to Wednesday", "Go over the game"]
  expect tab.count(css(".mark")) == 0
}

test "a win on Sunday leads on to a pot luck, and a reload opens the first night without a win" {
  set_time_limit(120s)
  tab = open_tab("/")
  tab.click("Sunday")
  follow_the_hints(tab)
  expect tab.is_visible("You win, 10 to 8") and tab.is_visible("Sunday, won")
  expect tab.texts(css(".result button")) == ["Deal a pot luck", "Go over the game"]
  tab.reload()
  expect tab.is_visible("Monday night") and tab.is_visible("Sunday, won")
}

test "pot luck deals a room that the hints can win" {
  set_time_limit(120s)
  tab = open_tab("/")
  press_pot_luck(tab)
  wait_for_pot_luck(tab)
  follow_the_hints(tab)
  expect tab.has_text(css(".result h2"), "You win") and tab.is_visible("Deal a pot luck")
}
