import test_tabs { css, open_tab }

test "the rules' example adds up" with test_tabs {
  tab = open_tab("/")
  tab.click("Rules")
  expect tab.texts(css("figcaption"))
    == ["♥6 shape + color", "♥5 shape + size", "♥2 color", "♥1 size"]
  tab.click("Back to the cupboard")
  expect tab.count(css("figcaption")) == 0
}
