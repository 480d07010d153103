import test_tabs { css, open_tab }

with test_tabs

test "the first bridge starts as three piers and two outlines" {
  tab = open_tab("/")
  expect tab.texts(css("h2")) == ["1. The Mill Race"]
  expect tab.count(css(".pier")) == 3 and tab.count(css(".outline")) == 2
}
