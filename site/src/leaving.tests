import test_tabs { BrowserTab, becomes_true, css, open_tab, wait }
import ./page_helpers {
  choose_by_label, choose_option, chosen, expect_dialog_to_fit, is_asking, open_phone,
  open_the_pork_chops, plate, press_pot_luck, restore, score, wait_for_pot_luck, win_monday,
}

with test_tabs

const one_swap_in = "1 tip, 0 tips, 17 swaps left"

fn monday_in_progress() -> BrowserTab {
  tab = open_tab("/")
  restore(tab, "deep")
  tab
}

test "a game is kept through two questions, and left at the third" {
  tab = monday_in_progress()
  tab.click("Tuesday")
  tab.click("Keep playing")
  expect chosen(tab) == "Mon against Spooner" and score(tab) == one_swap_in
  choose_option(tab, "Play a friend")
  expect is_asking(tab)
  tab.press("escape")
  expect chosen(tab) == "Mon against Spooner" and score(tab) == one_swap_in
  tab.click("Tuesday")
  tab.click("Leave")
  expect chosen(tab) == "Tue against Spooner" and score(tab) == "0 tips, 0 tips, 14 swaps left"
}

test "each choice asks first, and only Leave carries it out" {
  set_time_limit(120s)
  (label, outcome) = each(
    ("Tuesday", "Tue against Spooner"),
    ("Pot luck", "Pot luck against Spooner"),
    ("Play a friend", "Mon against Red"),
  )
  tab = monday_in_progress()
  for is_escape in [false, true] {
    choose_by_label(tab, label)
    wait(30s)
    expect is_asking(tab) and tab.count(css("[aria-busy='true']")) == 0
    if is_escape { tab.press("escape") } else { tab.click("Keep playing") }
    wait(30s)
    expect not is_asking(tab) and chosen(tab) == "Mon against Spooner" and score(tab) == one_swap_in
  }

  choose_by_label(tab, label)
  tab.click("Leave")
  expect becomes_true(30s, () => chosen(tab) == outcome)
  expect tab.count(css(".line")) == 0
}

test "a pot luck against a friend asks before another pot luck, a night or Spooner" {
  set_time_limit(120s)
  tab = open_tab("/")
  choose_option(tab, "Play a friend")
  press_pot_luck(tab)
  wait_for_pot_luck(tab)
  tab.click(css(".coin:last-of-type"))
  for label in ["Pot luck", "Monday", "Play Spooner"] {
    choose_by_label(tab, label)
    tab.click("Keep playing")
    wait(30s)
    expect chosen(tab) == "Pot luck against Red" and tab.count(css(".line")) == 1
  }
}

test "nothing asks when no swap stands, and nor do Take back and Start over" {
  tab = open_tab("/")
  if each(none, some("Take back"), some("Start over")) is some(undo) {
    restore(tab, "deep")
    tab.click(undo)
    expect not is_asking(tab) and score(tab) == "0 tips, 0 tips, 18 swaps left"
  }

  tab.click("Tuesday")
  expect not is_asking(tab) and chosen(tab) == "Tue against Spooner"
}

test "nothing asks once service has ended" {
  set_time_limit(120s)
  (label, outcome) = each(
    ("On to Tuesday", "Tue against Spooner"),
    ("Pot luck", "Pot luck against Spooner"),
    ("Play a friend", "Mon against Red"),
  )
  tab = open_tab("/")
  win_monday(tab)
  choose_by_label(tab, label)
  expect not is_asking(tab) and becomes_true(30s, () => chosen(tab) == outcome)
}

test "Spooner goes on serving behind the question, which still waits for its answer" {
  tab = open_tab("/")
  open_the_pork_chops(tab)
  tab.click("Tuesday")
  wait(5s)
  expect is_asking(tab)
  tab.click("Keep playing")
  expect score(tab) == "6 tips, 0 tips, 11 swaps left"
}

test "a pot luck that's already cooking opens when it's ready, without asking" {
  set_time_limit(120s)
  tab = open_tab("/")
  press_pot_luck(tab)
  restore(tab, "deep")
  expect score(tab) == one_swap_in and tab.count(css("[aria-busy='true']")) == 1
  wait_for_pot_luck(tab)
  expect not is_asking(tab) and tab.count(css(".line")) == 0
}

test "a later question that isn't answered goes when a pot luck opens" {
  set_time_limit(120s)
  tab = monday_in_progress()
  press_pot_luck(tab)
  tab.click("Leave")
  choose_by_label(tab, each("Tuesday", "Play a friend"))
  expect is_asking(tab)
  wait_for_pot_luck(tab)
  expect not is_asking(tab) and chosen(tab) == "Pot luck against Spooner"
}

test "Keep playing or Escape calls off a pot luck that's cooking" {
  set_time_limit(120s)
  tab = monday_in_progress()
  press_pot_luck(tab)
  tab.click("Leave")
  choose_by_label(tab, each("Tuesday", "Pot luck", "Play a friend"))
  expect tab.count(css("[aria-busy='true']")) == 1
  if each(true, false) { tab.click("Keep playing") } else { tab.press("escape") }
  expect tab.count(css("[aria-busy='true']")) == 0
  wait(30s)
  expect chosen(tab) == "Mon against Spooner" and score(tab) == one_swap_in
}

test "leaving for the other opponent doesn't call off a pot luck" {
  set_time_limit(120s)
  tab = monday_in_progress()
  press_pot_luck(tab)
  tab.click("Leave")
  choose_option(tab, "Play a friend")
  tab.click("Leave")
  wait_for_pot_luck(tab)
  expect chosen(tab) == "Pot luck against Red"
}

test "the question works by keyboard, and gives the focus back" {
  tab = monday_in_progress()
  tab.press_in("Tuesday", "enter")
  expect tab.is_focused("Keep playing")
  tab.press("enter")
  expect tab.is_focused("Tuesday") and score(tab) == one_swap_in

  tab.press_in("Options", "enter")
  tab.press_in("Play a friend", "enter")
  expect tab.is_focused("Keep playing")
  tab.press("tab")
  tab.press("enter")
  expect tab.is_focused("Options") and chosen(tab) == "Mon against Red"
}

test "the Escape that answers the question doesn't put a picked word down" {
  tab = monday_in_progress()
  tab.click(plate("cied"))
  tab.click("Tuesday")
  tab.press("escape")
  expect not is_asking(tab) and tab.count(css(".partner")) == 3
}

test "on a phone the question fits, and is answered by touch" {
  tab = open_phone(320, 568)
  tab.tap("Restore deep")
  tab.tap("Tuesday")
  expect_dialog_to_fit(tab, 320, 568)
  tab.tap("Keep playing")
  expect score(tab) == one_swap_in
  tab.tap("Tuesday")
  tab.tap("Leave")
  expect chosen(tab) == "Tue against Spooner"
}

test "a night that's chosen while pot luck is cooking isn't replaced by it" {
  tab = open_tab("/")
  press_pot_luck(tab)
  night = each("Monday", "Tuesday")
  tab.click(night)
  wait(5s)
  expect tab.is_visible("{night} night")
}

test "pressing the night or the opponent that's already chosen keeps the game" {
  tab = monday_in_progress()
  tab.click("Monday")
  expect not is_asking(tab)
  choose_option(tab, "Play Spooner")
  expect not is_asking(tab) and score(tab) == one_swap_in
}

test "going back to the night that's on show while pot luck is cooking keeps the game" {
  tab = monday_in_progress()
  press_pot_luck(tab)
  tab.click("Leave")
  expect tab.is_visible("Monday night")
  tab.click("Monday")
  expect not is_asking(tab)
  wait(5s)
  expect tab.is_visible("Monday night") and score(tab) == one_swap_in
}

test "whatever was pressed before, a game is lost only when another night opens" {
  set_time_limit(120s)
  tab = open_tab("/")
  buttons = ["Monday", "Tuesday", "Pot luck"]
  var night = "Monday", is_fresh = true

  // This goes from each button to each button, and back again.
  for button in buttons.flat_map(from => buttons.flat_map(to => [from, to, from])) {
    if is_fresh {
      restore(tab, if night == "Monday" { "deep" } else { "fried" })
    }

    before = score(tab)
    if button == "Pot luck" { press_pot_luck(tab) } else { tab.click(button) }
    expect is_asking(tab) == (button != night)
    if button != night { tab.click("Leave") }

    // No time passes, so pot luck is never ready.
    is_fresh = button != "Pot luck" and button != night
    if is_fresh { night = button }
    expect tab.is_visible("{night} night")
    expect if is_fresh { tab.count(css(".line")) == 0 } else { score(tab) == before }
  }
}
