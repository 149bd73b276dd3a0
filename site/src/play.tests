import random
import test_tabs { css, open_tab }
import ./page_helpers { choose_by_label, chosen, hint, is_asking, restore, win_monday }

with test_tabs

test "Start over brings back the star after the only swap is taken back" {
  tab = open_tab("/")
  expect tab.is_disabled("Start over")
  restore(tab, "deep")
  tab.click("Take back")
  expect tab.is_enabled("Start over")
  tab.click("Start over")
  expect tab.is_disabled("Start over")
  win_monday(tab)
  expect tab.is_visible("You win, 10 to 6") and tab.is_visible("Monday, starred")
}

test "Start over clears a hint before the first swap, and keeps the order" {
  tab = open_tab("/")
  page_helpers.order(tab, "turkey jelly")
  expect tab.is_disabled("Start over")
  _ = hint(tab)
  expect tab.is_enabled("Start over") and tab.count(css(".hinted")) == 2
  tab.click("Start over")
  expect tab.is_disabled("Start over") and tab.count(css(".hinted")) == 0
  expect tab.is_visible("jurkey, Table Two") and tab.is_visible("telly, Table Two")

  restore(tab, "deep")
  tab.click("Take back")
  tab.click("Tuesday")
  expect not is_asking(tab) and chosen(tab) == "Tue against Spooner"
  expect tab.is_disabled("Start over")
}

type Press = coin | hint | take_back | start_over | escape | order | other_opponent | other_night

test "Start over is available just when the game has a swap or has had help" {
  set_time_limit(5m)
  tab = open_tab("/")
  var is_helped = false, rng = random.new(1)
  for _ in 0..300 {
    pressed = Press.all[rng.below(Press.all.size)]
    has_a_swap = tab.count(css(".line")) > 0
    match pressed {
      :coin if tab.count(css(".coin")) > 0 => tab.click(css(".coin:last-of-type"))
      :hint if tab.is_enabled("Hint") => {
        _ = hint(tab)
        is_helped = true
      }
      :take_back if has_a_swap => {
        tab.click("Take back")
        is_helped = true
      }
      :start_over if has_a_swap or is_helped => {
        tab.click("Start over")
        is_helped = false
      }
      :escape => tab.press("escape")
      :order if not has_a_swap => page_helpers.order(tab, "cheese pie")
      :other_opponent | :other_night => {
        choose_by_label(tab, match (pressed, chosen(tab).ends_with("Red")) {
          (:other_opponent, true) => "Play Spooner"
          (:other_opponent, false) => "Play a friend"
          else => if chosen(tab).starts_with("Mon") { "Tuesday" } else { "Monday" }
        })

        if is_asking(tab) { tab.click("Leave") }
        is_helped = false
      }
      else => continue
    }

    expect tab.is_enabled("Start over") == (tab.count(css(".line")) > 0 or is_helped)
  }
}
