import test_tabs { css, open_tab, role }

test "the rules' example adds up" with test_tabs {
  tab = open_tab("/")
  tab.click("Rules")
  expect tab.texts(css("figcaption"))
    == ["♥6 shape + color", "♥5 shape + size", "♥2 color", "♥1 size"]
  tab.click("Back to the cupboard")
  expect tab.count(css("figcaption")) == 0
}

test "the rules explain Hindsight, and links to a game" with test_tabs {
  tab = open_tab("/")
  tab.click("Rules")
  expect tab.has_text(role(:dialog), "A piece's margin, such as “win by 4”, is exactly how")
  expect tab.texts(css("dialog i"))
    == ["What if?", "Wake up", "Play from here", "Copy a link to this game"]
}
