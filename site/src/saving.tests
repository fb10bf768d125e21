import test_tabs { wait }
import ./playing { drawer, introduce, open_first_cupboard, scores }

with test_tabs

test "a move in a friend's cupboard leaves your own game as it was" {
  tab = open_first_cupboard()
  introduce(tab, "Khalid")
  wait(5m)
  tab.visit("/?deal=9999")
  introduce(tab, "Ada")
  tab.back()
  expect drawer(tab).size == 10 and scores(tab) == ["♥18", "♥11"]
}
