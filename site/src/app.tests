import test_tabs { css, open_tab }

with test_tabs

test "the page draws every beam and pier of its bridge" {
  tab = open_tab("/")
  expect tab.count(css(".member")) == 46 and tab.count(css(".pier")) == 2
}
