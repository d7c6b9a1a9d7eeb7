import test_tabs { css, open_tab }

test "the page opens on a lot full of cars" with test_tabs {
  tab = open_tab("/")
  expect tab.count(css(".car")) > 15
}
