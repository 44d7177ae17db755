import test_tabs { css, open_tab }

test "each party seats all of its guests" with test_tabs {
  expect open_tab("/?party=tea").count(css(".seated")) == 8
  expect open_tab("/?party=wedding").count(css(".seated")) == 18
}
