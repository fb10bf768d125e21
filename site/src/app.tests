import test_tabs { css, open_tab }

test "the cupboard starts with four pieces from each household" with test_tabs {
  tab = open_tab("/")
  expect tab.count(css(".name-tag.first")) == 4 and tab.count(css(".name-tag.second")) == 4
}
