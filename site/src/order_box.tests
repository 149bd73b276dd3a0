import test_tabs { BrowserTab, css, open_tab }
import ./page_helpers {
  choose_option, expect_dialog_to_fit, go_over_the_game, hint, is_asking, loops, open_phone, order,
  plate, play_out, press_pot_luck, prompt, restore, score, swap, wait_for_pot_luck,
}
import ./week { Night }

with test_tabs

// Reads the plates, in order, each as "chork, Table Two".
fn plates(tab: BrowserTab) -> List<Text> {
  List.filled_by(tab.count(css(".plate")), before => {
    selector = ":nth-child({before + 1} of .plate)"
    tab.attribute(css(selector), "aria-label") else panic("a plate has no label")
  })
}

fn dish_at(tab: BrowserTab, table: Str) -> Text {
  plates(tab)
    .filter_map(label => label.strip_suffix(", Table {table}").map(word => "{word}"))
    .join(" ")
}

fn other_tables(tab: BrowserTab) -> List<Text> {
  plates(tab).filter(label => not label.ends_with("Table Two"))
}

fn is_open(tab: BrowserTab) -> Bool { tab.is_visible("What will Table Two have?") }

fn refusal(tab: BrowserTab) -> Text { tab.texts(css(".refusal")).join("") }

fn taken(tab: BrowserTab) -> Text { tab.texts(css(".taken")).join("") }

fn can_order(tab: BrowserTab) -> Bool {
  tab.click("Options")
  is_disabled = tab.is_disabled("Order for Table Two")
  tab.press("escape")
  not is_disabled
}

fn win_with_turkey_jelly(tab: BrowserTab) {
  play_out(tab, ["restore deep fried crab dressed calamari", "jurkey sango", "wait"])
  expect not tab.texts(css(".dinner")).has("🍽️")
  restore(tab, "turkey jelly")
  expect tab.texts(css(".dinner")) == ["🍽️", "🍨", "🦑", "🦀"]
  play_out(tab, ["bame gead", "wait"])
  expect tab.is_visible("You win, 10 to 6")
}

test "an order changes only Table Two's words, and a win still earns a star" {
  set_time_limit(120s)
  tab = open_tab("/")
  before = other_tables(tab)
  order(tab, "turkey jelly")
  expect not is_open(tab) and dish_at(tab, "Two") == "jurkey telly"
  expect other_tables(tab) == before and before.size == 14
  expect score(tab) == "0 tips, 0 tips, 18 swaps left"
  expect tab.texts(css("h1")) == ["Chork Pops for Table Two"]
  win_with_turkey_jelly(tab)
  expect tab.is_visible("Monday, starred") and not can_order(tab)
}

test "Hint and the order pad quote the order, which can't be changed while a swap stands" {
  set_time_limit(120s)
  tab = open_tab("/")
  tab.click("Tuesday")
  order(tab, "turkey jelly")
  expect dish_at(tab, "One") == "teep cied dalamari" and dish_at(tab, "Two") == "jurkey frelly"
  expect hint(tab) == "Try “teep” and “jurkey”. If you both play your best from here, you win by 6."
  swap(tab, "teep", "jurkey")
  expect tab.has_text(css(".line"), "You made “jeep” and “turkey”") and not can_order(tab)
  tab.click("Take back")
  expect can_order(tab) and dish_at(tab, "Two") == "jurkey frelly"
}

test "the review quotes the order, which lasts through Play from here" {
  set_time_limit(120s)
  tab = open_tab("/")
  order(tab, "  Jumbo   WAFFLES ")
  expect dish_at(tab, "Two") == "wumbo jaffles"
  play_out(tab, [
    "restore crab dressed", "snalamari dow", "luttered gead", "wait", "bruttered bead",
    "grame jaffles", "wait",
  ])
  expect tab.is_visible("Spooner wins, 6 to 5")
  go_over_the_game(tab)
  expect tab.texts(css(".slip p"))[1].ends_with("Better was “wumbo” and “sango”.")
  tab.click(css(".slip:nth-child(2) button", text: "Play from here"))
  expect dish_at(tab, "Two") == "wumbo jaffles" and tab.count(css(".line")) == 3
}

test "a refused order says why, keeps its text and changes nothing, and Escape cancels" {
  set_time_limit(120s)
  tab = open_tab("/")
  before = plates(tab)
  choose_option(tab, "Order for Table Two")
  expect is_open(tab) and refusal(tab) == ""
  cases: List<(Str, Str)> = [
    ("", "has to be two words"),
    ("waffles", "has to be two words"),
    ("hot turkey jelly", "has to be two words"),
    ("jo waffles", "first word needs at least 3 letters"),
    ("watermelons jelly", "first word can't have more than 10 letters"),
    ("turkey j3lly", "second word can only have the letters a to z"),
    ("jalapeño waffles", "first word can only have the letters a to z"),
    ("iced waffles", "first word can't begin with a, e, i, o or u"),
    ("turkey why", "second word needs an a, e, i, o or u"),
    ("turkey toast", "different sounds"),
    ("mushy peas", "already has the opening sound “m”"),
    ("kale pie", "already has the opening sound “c”, and “k” counts as the same"),
    ("cheese jumplings", "could make a rude word"),
    ("pitta shawarma", "could make a rude word"),
  ]
  for (text, why) in cases {
    tab.type("Dish", text)
    tab.click("Order")
    expect refusal(tab).contains(why) and tab.value("Dish") == text and tab.is_focused("Dish")
    expect plates(tab) == before
  }

  tab.type("Dish", "turkey jelly")
  tab.press("escape")
  expect not is_open(tab) and dish_at(tab, "Two") == "chork pops"
}

test "a refused or canceled order leaves an earlier one, a hint and a picked word" {
  tab = open_tab("/")
  order(tab, "turkey jelly")
  advice = hint(tab)
  tab.click(plate("dow"))
  order(tab, "mushy peas")
  tab.type("Dish", "cheese pie")
  if each(true, false) { tab.click("Cancel") } else { tab.press("escape") }
  expect not is_open(tab) and dish_at(tab, "Two") == "jurkey telly"
  expect prompt(tab) == advice and tab.count(css(".partner")) == 3
}

test "an order doesn't wipe out a hint that was taken before it" {
  set_time_limit(120s)
  tab = open_tab("/")
  _ = hint(tab)
  order(tab, "turkey jelly")
  win_with_turkey_jelly(tab)
  expect tab.is_visible("Monday, won")
}

test "a hint that's showing quotes the new words" {
  tab = open_tab("/")
  tab.click("Tuesday")
  expect hint(tab).starts_with("Try “peep” and “chork”.")
  order(tab, "turkey jelly")
  expect prompt(tab).starts_with("Try “teep” and “jurkey”.")
}

test "an order lasts through Start over and a change of opponent, but not another evening" {
  set_time_limit(120s)
  tab = open_tab("/")
  order(tab, "turkey jelly")
  restore(tab, "deep")
  tab.click("Start over")
  expect dish_at(tab, "Two") == "jurkey telly"
  choose_option(tab, "Play a friend")
  expect dish_at(tab, "Two") == "jurkey telly"
  order(tab, "pork chops")
  expect dish_at(tab, "Two") == "chork pops"
  order(tab, "turkey jelly")
  tab.click("Monday")
  expect dish_at(tab, "Two") == "jurkey telly"
  for night in ["Tuesday", "Monday"] {
    tab.click(night)
    expect not is_asking(tab) and tab.is_visible("{night} night")
  }

  expect dish_at(tab, "Two") == "chork pops"
}

test "a reload brings back the pork chops, and so does ordering them, with their picture" {
  set_time_limit(120s)
  tab = open_tab("/")
  order(tab, "turkey jelly")
  if each(true, false) { tab.reload() } else { order(tab, "Pork Chops") }
  play_out(tab, [
    "restore deep fried crab dressed calamari",
    "chork sango",
    "wait",
    "restore pork chops",
  ])
  expect tab.texts(css(".dinner")) == ["🍖", "🍨", "🦑", "🦀"]
}

test "on a phone, a long dish is ordered by keyboard alone, and its words fit their plates" {
  set_time_limit(120s)
  tab = open_phone(375, 667)
  tab.set_reduced_motion(true)
  tab.press_in("Options", "enter")
  for key in ["down", "down", "enter"] { tab.press(key) }
  expect tab.is_focused("Dish")
  tab.press("enter")
  expect refusal(tab) != ""
  expect_dialog_to_fit(tab, 375, 667)
  tab.type("Dish", "strawberry turnovers")
  tab.press("enter")
  expect dish_at(tab, "Two") == "tawberry strurnovers" and tab.is_focused("Options")
  expect not tab.overflows_horizontally(css("html"))

  restore(tab, "deep fried crab dressed calamari")
  for (sound, ending) in [("t", "awberry"), ("str", "urnovers")] {
    china = tab.bounding_box(css(".plate[aria-label^='{sound}{ending},'] .china"))
    expect tab.bounding_box(css(".sound", text: sound)).x > china.x
    letters = tab.bounding_box(css(".ending", text: ending))
    expect letters.x + letters.width < china.x + china.width
    tab.press_in(plate("{sound}{ending}"), "enter")
    expect prompt(tab) == "Swap “{sound}{ending}” with one of the ringed words."
    tab.tap(plate("{sound}{ending}"))
    expect tab.count(css(".partner")) == 0
  }
}

test "an order leaves a pot luck's puzzle as it was, and the next one has pork chops" {
  set_time_limit(120s)
  tab = open_tab("/")
  press_pot_luck(tab)
  wait_for_pot_luck(tab)

  outlook = hint(tab).cut('.').1
  puzzle = (loops(tab), score(tab))
  (endings, sounds) = (tab.texts(css(".ending")).join(" "), tab.texts(css(".sound")).join(" "))
  order(tab, "cheese pie")
  expect hint(tab).cut('.').1 == outlook and (loops(tab), score(tab)) == puzzle

  // The sounds are drawn in the order of their homes, so these two lists spell out the dishes.
  expect tab.texts(css(".ending")).join(" ") == endings.replace(" ork ops ", " eese ie ")
  expect tab.texts(css(".sound")).join(" ") == sounds.replace(" p ch ", " ch p ")
  press_pot_luck(tab)
  wait_for_pot_luck(tab)
  expect tab.texts(css(".ending")).join(" ").contains(" ork ops ")
}

test "a pot luck that's cooking still opens, and an order is for the evening on show" {
  set_time_limit(120s)
  tab = open_tab("/")
  press_pot_luck(tab)
  order(tab, "turkey jelly")
  expect dish_at(tab, "Two") == "jurkey telly"
  order(tab, "mushy peas")
  expect refusal(tab) != ""
  wait_for_pot_luck(tab)
  expect tab.texts(css(".ending")).join(" ").contains(" ork ops ")
  expect tab.value("Dish") == "mushy peas" and refusal(tab) == ""
  tab.type("Dish", "cheese pie")
  tab.click("Order")
  expect tab.texts(css(".evening h2")) == ["Pot luck"]
  expect tab.texts(css(".ending")).join(" ").contains(" eese ie ")
}

test "before anything is typed, the box lists the sounds that are taken" {
  set_time_limit(120s)
  tab = open_tab("/")
  mondays = "These opening sounds are taken by the other tables: b, br, c, cr, d, dr, fl, fr, g, gr, l, m, s and sn."
  for _ in 0..2 {
    choose_option(tab, "Order for Table Two")
    expect taken(tab) == mondays and tab.value("Dish") == ""
    tab.type("Dish", "turkey jelly")
    tab.click("Order")
    expect dish_at(tab, "Two") == "jurkey telly"
  }

  tab.click("Tuesday")
  choose_option(tab, "Order for Table Two")
  expect taken(tab).ends_with(": c, d, fl, fr, gl, h, m, r, s and sm.")
}

test "on a phone, the taken sounds, the text, a refusal and both buttons can all be seen" {
  set_time_limit(120s)
  (width, height) = each((375, 667), (320, 568))
  tab = open_tab("/")
  tab.set_reduced_motion(true)
  tab.resize(width, height)

  // Friday's list is as long as any night's.
  tab.click(each("Monday", "Friday"))
  order(tab, "kale pie")
  expect refusal(tab) != ""
  expect_dialog_to_fit(tab, width, height)
  box = tab.bounding_box(css("dialog"))
  for part in [css(".taken"), "Dish", css(".refusal"), "Cancel", "Order"] {
    seen = tab.bounding_box(part)
    expect seen.x >= box.x and seen.x + seen.width <= box.x + box.width
    expect seen.y >= box.y and seen.y + seen.height <= box.y + box.height
  }
}

// Compares the list with the sounds on the plates, less those of the pork chops.
fn expect_the_rooms_sounds(tab: BrowserTab) {
  list = taken(tab).cut(':').1 else panic("no sounds are listed")
  listed = list.replace(" and ", " ").replace(",", "").replace(".", "")
  others = tab.texts(css(".sound")).filter(sound => sound != "p" and sound != "ch")
  expect listed.trim() == others.sorted().join(" ")
}

test "the taken sounds are those of the evening on show, even one that opens behind the box" {
  set_time_limit(120s)
  tab = open_tab("/")
  for night in Night.all {
    tab.click(night.title)
    choose_option(tab, "Order for Table Two")
    expect_the_rooms_sounds(tab)
    tab.click("Cancel")
  }

  for _ in 0..3 {
    press_pot_luck(tab)
    choose_option(tab, "Order for Table Two")
    expect_the_rooms_sounds(tab)
    before = taken(tab)
    wait_for_pot_luck(tab)
    expect_the_rooms_sounds(tab)
    expect taken(tab) != before
    tab.click("Cancel")
  }
}
