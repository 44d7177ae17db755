import test_tabs { css, open_tab }

test "everyone and everything is drawn" with test_tabs {
  tab = open_tab("/")
  expect tab.count(css(".figure")) == 21 and tab.count(css(".picture")) == 10
}
