import test_tabs
import ./playing { drawer, open_first_cupboard, scores, status }

with test_tabs

test "a turn can be played by keys, but the rival's can't" {
  tab = open_first_cupboard()
  tab.press("left")
  expect tab.is_visible("Introduce Tubitha")
  for key in ["escape", "right", "i", "i", "n"] { tab.press(key) }
  expect status(tab) == "Ada asks Boris, who stays with Rita: 4 hearts to 3."
  for key in ["s", "right", "i"] { tab.press(key) }
  expect scores(tab) == ["♥17", "♥8"] and drawer(tab).size == 11
  tab.press("ctrl+z")
  expect drawer(tab).size == 12
}

test "the keys do nothing behind a dialog" {
  tab = open_first_cupboard()
  tab.click("Ada")
  tab.click("Rules")
  tab.press("i")
  tab.press("escape")
  expect tab.is_visible("Introduce Ada")
}
