import test_tabs { css, open_tab }

test "every petitioner is drawn with their scrolls" with test_tabs {
  tab = open_tab("/")
  expect tab.texts(css(".desk-0 .scroll-count")) == ["3", "5", "2", "4", "5", "5", "5", "2"]
  expect tab.count(css(".desk-0 .scroll")) == 31
}
