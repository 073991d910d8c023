import test_tabs { css, open_tab }

test "the first brook has three bridges, and only the storm is dated" with test_tabs {
  tab = open_tab("/")
  expect tab.count(css(".crossing")) == 3
  expect tab.count(css(".dated-night")) == 1
}
