import test_tabs { BrowserTab, becomes_true, css, open_tab, wait }
import ./page_helpers {
  choose_by_label, choose_option, draw_on_wednesday, follow_the_hints, go_over_the_game, is_asking,
  open_phone, open_the_pork_chops, play_out, prompt, score, summary, swap, wait_for_pot_luck,
  wait_for_review, wait_for_spooner,
}

with test_tabs

fn slips(tab: BrowserTab) -> List<Text> { tab.texts(css(".slip p")) }

// Gives the number of each line on the order pad that shows a cost, with that cost.
fn costs(tab: BrowserTab) -> List<Text> {
  numbers = tab.texts(css(".line:has(.cost) .count"))
  amounts = tab.texts(css(".cost"))
  List.filled_by(amounts.size, at => "{numbers[at]}: {amounts[at]}")
}

fn speech(tab: BrowserTab) -> Text { tab.texts(css("blockquote")).join("|") }

fn marked(tab: BrowserTab) -> List<Text> { tab.texts(css(".hinted .ending")) }

fn has_no_review(tab: BrowserTab) -> Bool { tab.count(css(".review, .cost")) == 0 }

fn lose_monday_in_two_slips(tab: BrowserTab) {
  play_out(tab, [
    "restore crab dressed",
    "snalamari dow",
    "luttered gead",
    "wait",
    "bruttered bead",
    "grame pops",
    "wait",
  ])
}

fn lose_tuesday(tab: BrowserTab) {
  tab.click("Tuesday")
  play_out(tab, ["peep chork", "cied frops", "dalamari cops", "cheep dops", "rame hoked", "wait"])
  expect tab.is_visible("Spooner wins, 7 to 5")
}

test "a lost game's slips are listed in order, and their costs go on the order pad" {
  set_time_limit(120s)
  tab = open_tab("/")
  lose_monday_in_two_slips(tab)
  expect tab.is_visible("Spooner wins, 6 to 5") and has_no_review(tab)
  go_over_the_game(tab)
  expect summary(tab) == "With best play you win by 4. Your 2 slips cost 5."
  expect slips(tab) == [
    "On swap 3 you swapped “snalamari” and “dow”, and went from a win by 4 to a win by 2. "
      + "Better was “freep” and “dow”.",
    "On swap 4 you swapped “luttered” and “gead”, and went from a win by 2 to a loss by 1. "
      + "Better was “chork” and “sango”.",
    "Turning point.",
  ]
  expect costs(tab) == ["3: Cost 2", "4: Cost 3"]
  expect speech(tab).starts_with("On swap 7")
  expect speech(tab).ends_with("From that I took 4 tips. Taking a tip would have cost me 2.")
}

test "a review isn't offered until service ends, and leaves a star alone" {
  set_time_limit(120s)
  tab = open_tab("/")
  expect not tab.is_visible("Go over the game")
  open_the_pork_chops(tab)
  play_out(tab, ["wait", "restore pork chops", "bame gead"])
  expect not tab.is_visible("Go over the game")
  wait_for_spooner(tab)
  expect tab.is_visible("You win, 10 to 6") and tab.is_visible("Monday, starred")
  during_play = speech(tab)
  expect during_play.ends_with("From that I took 6 tips.")
  go_over_the_game(tab)
  expect speech(tab) == "{during_play} Taking a tip would have cost me 4."
  expect summary(tab) == "With best play you win by 4. You made no slips."
  expect slips(tab).is_empty() and costs(tab).is_empty() and tab.is_visible("Monday, starred")
  tab.click("Take back")
  expect has_no_review(tab) and not tab.is_visible("Go over the game") and speech(tab) == ""

  // The same ending brings back his explanation, but not the review.
  play_out(tab, ["bame gead", "wait"])
  expect has_no_review(tab) and speech(tab) == during_play and tab.is_visible("Monday, starred")
}

test "slipping to a draw, and from one, are both turning points" {
  set_time_limit(120s)
  tab = open_tab("/")
  play_out(tab, [
    "restore crab dressed",
    "cied dow",
    "wait",
    "pops chango",
    "sork morbet",
    "mork pango",
    "flilled gead",
    "wait",
  ])
  expect tab.is_visible("Spooner wins, 8 to 6")
  during_play = speech(tab)
  expect during_play.starts_with("On swap 5 I offered you")
  go_over_the_game(tab)
  expect speech(tab) == during_play and tab.count(css("blockquote")) == 1
  expect summary(tab) == "With best play you win by 4. Your 2 slips cost 6."
  expect slips(tab) == [
    "On swap 3 you swapped “cied” and “dow”, and went from a win by 4 to a draw. "
      + "Better was “freep” and “dow”.",
    "Turning point.",
    "On swap 9 you swapped “flilled” and “gead”, and went from a draw to a loss by 2. "
      + "Better was “brarlic” and “freep”.",
    "Turning point.",
  ]
}

test "passing up a tip is no slip if it keeps the outlook" {
  set_time_limit(120s)
  tab = open_tab("/")
  play_out(tab, [
    "cralamari dow", "wait", "pops morbet", "wait", "frarlic cied", "gead breep", "carlic dalamari",
    "darlic geep",
  ])
  expect tab.is_visible("You win, 5 to 4")
  go_over_the_game(tab)
  expect slips(tab) == [
    "On swap 1 you swapped “cralamari” and “dow”, and went from a win by 4 to a win by 1. "
      + "Better was “freep” and “dow”.",
  ]
  expect costs(tab) == ["1: Cost 3"]

  end = score(tab)
  tab.click("Show the better swap")
  expect prompt(tab) == "This is the room before the first swap. Back to the game"
  expect score(tab) == "0 tips, 0 tips, 18 swaps left" and marked(tab) == ["eep", "ow"]
  expect tab.is_visible("freep, Table Five") and tab.is_visible("dow, Table Six")
  tab.click("Back to the game")
  expect score(tab) == end and marked(tab).is_empty() and costs(tab) == ["1: Cost 3"]
  expect tab.is_visible("Monday, starred")

  // No swap stands after this, so there's no game to ask about.
  tab.click("Play from here")
  expect score(tab) == "0 tips, 0 tips, 18 swaps left" and tab.is_visible("Monday, starred")
  expect tab.is_enabled("Start over")
  tab.click("Tuesday")
  expect tab.is_visible("Tuesday night")
}

test "with a friend, each waiter's slips go by name, and from their own side" {
  set_time_limit(120s)
  tab = open_tab("/")
  choose_option(tab, "Play a friend")
  open_the_pork_chops(tab)
  play_out(tab, [
    "sork morbet",
    "pops chango",
    "mork pango",
    "bame gead",
    "restore garlic buttered lobster grilled flame",
  ])
  expect tab.is_visible("Blue wins, 12 to 4")
  go_over_the_game(tab)
  expect summary(tab) == "With best play Blue wins by 4. Blue made no slips. Red's 1 slip cost 4."
  expect slips(tab) == [
    "On swap 7 Red swapped “sork” and “morbet”, and went from a loss by 4 to a loss by 8. "
      + "Better was “pops” and “morbet”.",
  ]
  expect costs(tab) == ["7: Cost 4"]

  tab.click("Play from here")
  expect prompt(tab).starts_with("Red's turn.") and score(tab) == "6 tips, 0 tips, 12 swaps left"
  swap(tab, "sork", "chango")
  expect prompt(tab) == "Those two were just swapped, and can't be swapped straight back."
}

test "a review that's overtaken by Start over never shows" {
  set_time_limit(120s)
  tab = open_tab("/")
  tab.click("Friday")
  play_out(tab, ["chork bicy", "wait", "sork pesame", "neef sloney"])
  follow_the_hints(tab)
  tab.click("Go over the game")
  expect summary(tab) == "Working it out…"
  tab.click("Start over")
  expect has_no_review(tab)
  wait(30s)
  expect has_no_review(tab)
}

test "a review goes with its game, whether or not it's ready" {
  set_time_limit(4m)
  (leave, is_ready) =
    each(("Take back", false), ("Monday", false), ("Play a friend", true), ("Pot luck", true))
  tab = open_tab("/")
  lose_tuesday(tab)
  if is_ready { go_over_the_game(tab) } else { tab.click("Go over the game") }

  // None of these changes the game.
  tab.click("Tuesday")
  choose_option(tab, "Play Spooner")
  tab.press("escape")
  expect not has_no_review(tab)

  choose_by_label(tab, leave)
  expect becomes_true(30s, () => tab.count(css(".result")) == 0) and has_no_review(tab)
  wait(30s)
  expect has_no_review(tab)
}

test "playing on from a slip puts the game back in progress, and a win then earns no star" {
  set_time_limit(120s)
  tab = open_tab("/")
  lose_tuesday(tab)
  go_over_the_game(tab)
  expect summary(tab) == "With best play you win by 6. Your 1 slip cost 8."
  expect slips(tab) == [
    "On swap 2 you swapped “cied” and “frops”, and went from a win by 6 to a loss by 2. "
      + "Better was “dalamari” and “frops”.",
    "Turning point.",
  ]

  tab.click("Play from here")
  expect has_no_review(tab)
    and tab.count(css(".line")) == 1
    and tab.count(css(".on-duty.by-you")) == 1
  expect score(tab) == "1 tip, 0 tips, 13 swaps left"
  tab.click("Monday")
  expect is_asking(tab)
  tab.click("Keep playing")
  play_out(tab, [
    "dalamari frops", "wait", "ried gloast", "glied sazed", "sied malmon", "mied flaple",
    "fralamari came", "flied frame",
  ])
  expect tab.is_visible("You win, 8 to 2") and tab.is_visible("Tuesday, won")
  expect has_no_review(tab)
  go_over_the_game(tab)
  expect summary(tab) == "With best play you win by 6. You made no slips."
}

test "the better swap is marked only on its own look back, and Play from here drops what came later" {
  set_time_limit(120s)
  tab = open_tab("/")
  lose_monday_in_two_slips(tab)
  go_over_the_game(tab)
  (line, better) =
    (css(".order-pad li:nth-child(3) button"), css(".slip:last-child [aria-pressed]"))

  // These two show the same moment.
  tab.click(line)
  tab.click(better)
  expect prompt(tab).starts_with("This is the room after swap 3.")
    and marked(tab) == ["ork", "ango"]
  tab.click(line)
  expect prompt(tab).starts_with("This is the room after swap 3.") and marked(tab).is_empty()
  tab.click(better)
  room = tab.texts(css(".dining-room text"))

  expect tab.count(css("blockquote")) == 1
  tab.click(css(".slip:last-child button", text: "Play from here"))
  expect tab.texts(css(".dining-room text")) == room
    and score(tab) == "3 tips, 0 tips, 15 swaps left"
  expect marked(tab).is_empty()
    and tab.count(css("blockquote")) == 0
    and not tab.is_disabled("Hint")
}

test "a review works by keyboard" {
  set_time_limit(120s)
  tab = open_tab("/")
  lose_tuesday(tab)
  tab.press_in("Go over the game", "enter")
  wait_for_review(tab)
  expect tab.is_focused(css(".review"))
  tab.press("tab")
  tab.press("enter")
  expect tab.is_focused("Show the better swap") and marked(tab).size == 2
  tab.press("escape")
  expect marked(tab).is_empty()
  tab.press("tab")
  tab.press("enter")
  expect score(tab) == "1 tip, 0 tips, 13 swaps left" and tab.is_focused(css(".prompt"))
}

test "on a phone a review fits, and each of its buttons brings the room into sight" {
  set_time_limit(120s)
  tab = open_phone(320, 568)
  lose_tuesday(tab)
  tab.tap("Go over the game")
  wait_for_review(tab)
  expect not tab.overflows_horizontally(css("html"))
  for button in ["Show the better swap", "Play from here"] {
    tab.focus(button)
    expect tab.bounding_box(css(".prompt")).y < 0.0
    tab.tap(button)
    wait(1s)
    expect -1.0 < tab.bounding_box(css(".prompt")).y < 300.0
  }

  expect score(tab) == "1 tip, 0 tips, 13 swaps left"
}

test "a drawn game can be gone over" {
  set_time_limit(120s)
  tab = open_tab("/")
  draw_on_wednesday(tab)
  go_over_the_game(tab)
  expect slips(tab).last() == "Turning point."
  expect slips(tab).any(slip => slip.contains("to a draw."))
}

test "a pot luck can be gone over, and following the hints makes no slips" {
  set_time_limit(120s)
  tab = open_tab("/")
  choose_by_label(tab, "Pot luck")
  wait_for_pot_luck(tab)
  follow_the_hints(tab)
  go_over_the_game(tab)
  tips = tab.texts(css(".tips b")).filter_map(count => count.to_int())
  expect summary(tab) == "With best play you win by {tips[0] - tips[1]}. You made no slips."
}
