import test_tabs { css, open_tab, wait }

with test_tabs

test "the cupboard starts with four pieces from each household, and level scores" {
  tab = open_tab("/")
  expect tab.count(css(".name-tag.first")) == 4 and tab.count(css(".name-tag.second")) == 4
  scores = tab.texts(css(".score"))
  expect scores[0] == scores[1]
}

test "you introduce a piece, and the rival answers" {
  tab = open_tab("/")
  name = tab.texts(css(".spare"))[0]
  tab.click(name)
  tab.click("Introduce {name}")
  expect tab.texts(css(".household small")) == ["4 turns left", "5 turns left"]
  wait(2m)
  expect tab.texts(css(".household small")) == ["4 turns left", "4 turns left"]
  expect tab.count(css(".spare")) == 10 and tab.count(css(".name-tag.second")) == 5
}
