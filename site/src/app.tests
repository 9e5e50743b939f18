import test_tabs { css, open_tab, wait }

with test_tabs

test "the page opens on the walkways" {
  tab = open_tab("/")
  wait(1s)
  expect tab.name_of(css("#hall")) == "Four airport walkways, seen from a fifth"
}
