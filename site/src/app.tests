import test_tabs { css, open_tab }

with test_tabs

test "the room has a garbled word and an arrow for each plate" {
  tab = open_tab("/")
  expect tab.count(css(".plate")) == 20 and tab.count(css(".arrow")) == 20
  expect tab.count(css(".carpet")) == 7
}
