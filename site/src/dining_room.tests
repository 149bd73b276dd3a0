import test_tabs { BoundingBox, css, open_tab, wait }
import ./page_helpers { open_phone, plate, restore, score }

with test_tabs

fn grown(box: BoundingBox, by: F64) -> BoundingBox {
  BoundingBox {
    x: box.x - by,
    y: box.y - by,
    width: box.width + 2.0 * by,
    height: box.height + 2.0 * by,
  }
}

test "each arrow on the screen leads from a sound to the word that's missing it" {
  tab = open_tab("/")
  tab.set_reduced_motion(true)
  restore(tab, "deep")
  (shafts, heads) = (tab.bounding_boxes(css(".shaft")), tab.bounding_boxes(css(".head")))
  expect heads.size == 15

  // The first ten arrows belong to the four shut loops.
  route = ["cied", "cralamari", "snessed", "frow", "drab"]
  homes = ["cralamari", "drab", "frow", "cied", "snessed"]
  for i, word in route {
    expect shafts[10 + i].overlaps(tab.bounding_box(plate(word)))
    expect grown(heads[10 + i], 4.0).overlaps(tab.bounding_box(plate(homes[i])))
  }
}

test "a sound is drawn on the plate that it was carried to" {
  tab = open_tab("/")
  tab.set_reduced_motion(true)
  restore(tab, "deep")
  expect tab.bounding_box(css(".sound", text: "fr")).overlaps(tab.bounding_box(plate("frow")))
  expect tab.bounding_box(css(".sound", text: "d")).overlaps(tab.bounding_box(plate("deep")))
}

test "a carpet joins each pair of neighbors, and no other tables" {
  tab = open_tab("/")
  cloches = tab.bounding_boxes(css(".cloche"))
  joined = tab.bounding_boxes(css(".carpet")).map(carpet => {
    [1, 2, 3, 4, 5, 6].filter(table => grown(carpet, 1.0).overlaps(cloches[table - 1]))
  })

  expect joined == [[1, 2], [2, 3], [1, 4], [2, 5], [4, 5], [3, 6], [5, 6]]
}

test "on Monday, the shut loops at Tables One and Four differ in color, as other neighbors do" {
  tab = open_tab("/")
  expect tab.texts(css(".loops .shut-0")) == ["4 shut", "2 shut"]
  expect tab.texts(css(".loops .shut-1")) == ["2 shut", "2 shut"]
  expect tab.texts(css(".sound.shut-1")).sorted() == ["br", "ch", "g", "p"]
  expect tab.count(css(".arrow.shut-0")) == 6 and tab.count(css(".arrow.shut-1")) == 4
}

test "a coin says what it's worth, and a loop's last pair shares one" {
  tab = open_tab("/")
  expect tab.texts(css(".coin")) == ["+1", "+1"]
  restore(tab, "deep fried crab dressed")
  expect tab.texts(css(".coin")) == ["+2"]
}

test "a double click takes one coin" {
  tab = open_tab("/")
  tab.double_click("Restore deep")
  expect score(tab) == "1 tip, 0 tips, 17 swaps left"
}

test "on a phone the room stands upright, fits, and is played by touch" {
  tab = open_phone(each(320, 390), 800)
  room = tab.bounding_box(css(".dining-room"))
  expect room.height > room.width and not tab.overflows_horizontally(css("html"))
  tab.tap(plate("dow"))
  tab.tap(plate("freep"))
  expect score(tab) == "1 tip, 0 tips, 17 swaps left"
}

test "a picked word stays picked when the screen turns upright" {
  tab = open_tab("/")
  tab.resize(1280, 800)
  restore(tab, "deep")
  tab.click(plate("cied"))
  wide = tab.bounding_box(css(".floor"))
  tab.resize(375, 667)
  wait(1s)
  upright = tab.bounding_box(css(".floor"))
  expect wide.width > wide.height and upright.height > upright.width
  expect tab.attribute(plate("cied"), "aria-pressed") == "true"
  expect tab.texts(css(".partner")) == ["essed", "ow", "ab"]
  tab.click(plate("frow"))
  expect score(tab) == "2 tips, 0 tips, 16 swaps left"
  expect tab.texts(css(".just-swapped .ending")) == ["ied", "ow"]
  expect tab.is_visible("fried, Table Five") and tab.is_visible("cow, Table Six")
}

test "pressing things at random breaks nothing" {
  set_time_limit(120s)
  tab = open_tab("/")
  tab.run_random_steps(80)
}
