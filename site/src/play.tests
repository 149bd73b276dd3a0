import random
import test_tabs { BrowserTab, becomes_true, css, open_tab, wait }
import ./page_helpers {
  choose_by_label, choose_option, chosen, expect_dialog_to_fit, hint, is_asking, open_phone,
  open_the_pork_chops, plate, press_pot_luck, restore, score, wait_for_pot_luck, win_monday,
}

with test_tabs

const one_swap_in = "1 tip, 0 tips, 17 swaps left"

fn monday_in_progress() -> BrowserTab {
  tab = open_tab("/")
  restore(tab, "deep")
  tab
}

test "a game is kept through two questions, and left at the third" {
  tab = monday_in_progress()
  tab.click("Tuesday")
  tab.click("Keep playing")
  expect chosen(tab) == "Mon against Spooner" and score(tab) == one_swap_in
  choose_option(tab, "Play a friend")
  expect is_asking(tab)
  tab.press("escape")
  expect chosen(tab) == "Mon against Spooner" and score(tab) == one_swap_in
  tab.click("Tuesday")
  tab.click("Leave")
  expect chosen(tab) == "Tue against Spooner" and score(tab) == "0 tips, 0 tips, 14 swaps left"
}

test "each choice asks first, and only Leave carries it out" {
  set_time_limit(120s)
  (label, outcome) = each(
    ("Tuesday", "Tue against Spooner"),
    ("Pot luck", "Pot luck against Spooner"),
    ("Play a friend", "Mon against Red"),
  )
  tab = monday_in_progress()
  for is_escape in [false, true] {
    choose_by_label(tab, label)
    wait(30s)
    expect is_asking(tab) and tab.count(css("[aria-busy='true']")) == 0
    if is_escape { tab.press("escape") } else { tab.click("Keep playing") }
    wait(30s)
    expect not is_asking(tab) and chosen(tab) == "Mon against Spooner" and score(tab) == one_swap_in
  }

  choose_by_label(tab, label)
  tab.click("Leave")
  expect becomes_true(30s, () => chosen(tab) == outcome)
  expect tab.count(css(".line")) == 0
}

test "a pot luck against a friend asks before another pot luck, a night or Spooner" {
  set_time_limit(120s)
  tab = open_tab("/")
  choose_option(tab, "Play a friend")
  press_pot_luck(tab)
  wait_for_pot_luck(tab)
  tab.click(css(".coin:last-of-type"))
  for label in ["Pot luck", "Monday", "Play Spooner"] {
    choose_by_label(tab, label)
    tab.click("Keep playing")
    wait(30s)
    expect chosen(tab) == "Pot luck against Red" and tab.count(css(".line")) == 1
  }
}

test "nothing asks when no swap stands, and nor do Take back and Start over" {
  tab = open_tab("/")
  if each(none, some("Take back"), some("Start over")) is some(undo) {
    restore(tab, "deep")
    tab.click(undo)
    expect not is_asking(tab) and score(tab) == "0 tips, 0 tips, 18 swaps left"
  }

  tab.click("Tuesday")
  expect not is_asking(tab) and chosen(tab) == "Tue against Spooner"
}

test "nothing asks once service has ended" {
  set_time_limit(120s)
  (label, outcome) = each(
    ("On to Tuesday", "Tue against Spooner"),
    ("Pot luck", "Pot luck against Spooner"),
    ("Play a friend", "Mon against Red"),
  )
  tab = open_tab("/")
  win_monday(tab)
  choose_by_label(tab, label)
  expect not is_asking(tab) and becomes_true(30s, () => chosen(tab) == outcome)
}

test "Spooner goes on serving behind the question, which still waits for its answer" {
  tab = open_tab("/")
  open_the_pork_chops(tab)
  tab.click("Tuesday")
  wait(5s)
  expect is_asking(tab)
  tab.click("Keep playing")
  expect score(tab) == "6 tips, 0 tips, 11 swaps left"
}

test "a pot luck that's already cooking opens when it's ready, without asking" {
  set_time_limit(120s)
  tab = open_tab("/")
  press_pot_luck(tab)
  restore(tab, "deep")
  expect score(tab) == one_swap_in and tab.count(css("[aria-busy='true']")) == 1
  wait_for_pot_luck(tab)
  expect not is_asking(tab) and tab.count(css(".line")) == 0
}

test "a later question that isn't answered goes when a pot luck opens" {
  set_time_limit(120s)
  tab = monday_in_progress()
  press_pot_luck(tab)
  tab.click("Leave")
  choose_by_label(tab, each("Tuesday", "Play a friend"))
  expect is_asking(tab)
  wait_for_pot_luck(tab)
  expect not is_asking(tab) and chosen(tab) == "Pot luck against Spooner"
}

test "Keep playing or Escape calls off a pot luck that's cooking" {
  set_time_limit(120s)
  tab = monday_in_progress()
  press_pot_luck(tab)
  tab.click("Leave")
  choose_by_label(tab, each("Tuesday", "Pot luck", "Play a friend"))
  expect tab.count(css("[aria-busy='true']")) == 1
  if each(true, false) { tab.click("Keep playing") } else { tab.press("escape") }
  expect tab.count(css("[aria-busy='true']")) == 0
  wait(30s)
  expect chosen(tab) == "Mon against Spooner" and score(tab) == one_swap_in
}

test "leaving for the other opponent doesn't call off a pot luck" {
  set_time_limit(120s)
  tab = monday_in_progress()
  press_pot_luck(tab)
  tab.click("Leave")
  choose_option(tab, "Play a friend")
  tab.click("Leave")
  wait_for_pot_luck(tab)
  expect chosen(tab) == "Pot luck against Red"
}

test "the question works by keyboard, and gives the focus back" {
  tab = monday_in_progress()
  tab.press_in("Tuesday", "enter")
  expect tab.is_focused("Keep playing")
  tab.press("enter")
  expect tab.is_focused("Tuesday") and score(tab) == one_swap_in

  tab.press_in("Options", "enter")
  tab.press_in("Play a friend", "enter")
  expect tab.is_focused("Keep playing")
  tab.press("tab")
  tab.press("enter")
  expect tab.is_focused("Options") and chosen(tab) == "Mon against Red"
}

test "the Escape that answers the question doesn't put a picked word down" {
  tab = monday_in_progress()
  tab.click(plate("cied"))
  tab.click("Tuesday")
  tab.press("escape")
  expect not is_asking(tab) and tab.count(css(".partner")) == 3
}

test "on a phone the question fits, and is answered by touch" {
  tab = open_phone(320, 568)
  tab.tap("Restore deep")
  tab.tap("Tuesday")
  expect_dialog_to_fit(tab, 320, 568)
  tab.tap("Keep playing")
  expect score(tab) == one_swap_in
  tab.tap("Tuesday")
  tab.tap("Leave")
  expect chosen(tab) == "Tue against Spooner"
}

test "Start over brings back the star after the only swap is taken back" {
  tab = open_tab("/")
  expect tab.is_disabled("Start over")
  restore(tab, "deep")
  tab.click("Take back")
  expect tab.is_enabled("Start over")
  tab.click("Start over")
  expect tab.is_disabled("Start over")
  win_monday(tab)
  expect tab.is_visible("You win, 10 to 6") and tab.is_visible("Monday, starred")
}

test "Start over clears a hint before the first swap, and keeps the order" {
  tab = open_tab("/")
  page_helpers.order(tab, "turkey jelly")
  expect tab.is_disabled("Start over")
  _ = hint(tab)
  expect tab.is_enabled("Start over") and tab.count(css(".hinted")) == 2
  tab.click("Start over")
  expect tab.is_disabled("Start over") and tab.count(css(".hinted")) == 0
  expect tab.is_visible("jurkey, Table Two") and tab.is_visible("telly, Table Two")

  restore(tab, "deep")
  tab.click("Take back")
  tab.click("Tuesday")
  expect not is_asking(tab) and chosen(tab) == "Tue against Spooner"
  expect tab.is_disabled("Start over")
}

type Press = coin | hint | take_back | start_over | escape | order | other_opponent | other_night

test "Start over is available just when the game has a swap or has had help" {
  set_time_limit(5m)
  tab = open_tab("/")
  var is_helped = false, rng = random.new(1)
  for _ in 0..300 {
    pressed = Press.all[rng.below(Press.all.size)]
    has_a_swap = tab.count(css(".line")) > 0
    match pressed {
      :coin if tab.count(css(".coin")) > 0 => tab.click(css(".coin:last-of-type"))
      :hint if tab.is_enabled("Hint") => {
        _ = hint(tab)
        is_helped = true
      }
      :take_back if has_a_swap => {
        tab.click("Take back")
        is_helped = true
      }
      :start_over if has_a_swap or is_helped => {
        tab.click("Start over")
        is_helped = false
      }
      :escape => tab.press("escape")
      :order if not has_a_swap => page_helpers.order(tab, "cheese pie")
      :other_opponent | :other_night => {
        choose_by_label(tab, match (pressed, chosen(tab).ends_with("Red")) {
          (:other_opponent, true) => "Play Spooner"
          (:other_opponent, false) => "Play a friend"
          else => if chosen(tab).starts_with("Mon") { "Tuesday" } else { "Monday" }
        })

        if is_asking(tab) { tab.click("Leave") }
        is_helped = false
      }
      else => continue
    }

    expect tab.is_enabled("Start over") == (tab.count(css(".line")) > 0 or is_helped)
  }
}
