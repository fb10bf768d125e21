import test_tabs { css, open_tab, wait }
import ./playing { drawer, introduce, open_first_cupboard, scores, start_game, status }

with test_tabs

test "Undo goes back to your last choice, whatever it interrupts" {
  tab = open_first_cupboard()
  expect tab.is_disabled("Undo")
  introduce(tab, "Khalid")
  if each(true, false) { tab.click("Skip") }
  wait(each(1s, 3s, 5m))
  tab.click("Undo")
  wait(5m)
  expect scores(tab) == ["♥14", "♥14"] and drawer(tab).size == 12
  tab.reload()
  expect drawer(tab).size == 12
}

test "two people take turns, and Undo takes back just one" {
  tab = open_tab("/")
  start_game(tab, "A friend", "1")
  introduce(tab, "Khalid")
  wait(5m)
  expect status(tab) == "Player 2, pick a newcomer from the drawer."
  introduce(tab, "Ada")
  tab.click("Skip")
  expect scores(tab) == ["♥18", "♥11"]
  tab.click("Undo")
  expect scores(tab) == ["♥18", "♥14"]
}

test "a new game cuts off the old one's episode or rival, and outlasts a reload" {
  tab = open_first_cupboard()
  introduce(tab, "Khalid")
  if each(true, false) { tab.click("Skip") }
  start_game(tab, "Aunt Marge", "2")
  wait(5m)
  fresh = drawer(tab)
  expect fresh.size == 12
  tab.reload()
  expect drawer(tab) == fresh and tab.texts(css(".household b")) == ["You", "Aunt Marge"]
}

test "a bad cupboard number starts nothing, and Cancel keeps the game" {
  tab = open_first_cupboard()
  introduce(tab, "Khalid")
  wait(5m)
  start_game(tab, "The Landlady", each("", "0", "10000", "soup"))
  tab.click("Cancel")
  expect drawer(tab).size == 10 and tab.texts(css(".household b")) == ["You", "Kevin"]
}

test "a reload in the middle of an episode keeps the move, and the rival answers it" {
  tab = open_first_cupboard()
  introduce(tab, "Khalid")
  tab.visit(each("/", "/?deal=1", "/?deal=soup"))
  expect scores(tab) == ["♥18", "♥14"]
  wait(5m)
  expect drawer(tab).size == 10
}

test "a damaged save is played only as far as it's legal" {
  tab = open_first_cupboard()
  tab.store(:local, "game", `{"deal_number":1,"rival":null,"moves":[10,10,0]}`)
  tab.reload()
  expect scores(tab) == ["♥18", "♥14"] and drawer(tab).size == 11
  tab.store(:local, "game", `{"deal_number":1,"rival":null,"moves":[99]}`)
  tab.reload()
  expect drawer(tab).size == 12
}

test "two tabs play at once without disturbing each other" {
  (one, other) = (open_first_cupboard(), open_first_cupboard())
  introduce(one, "Khalid")
  introduce(other, "Jarvis")
  one.click("Skip")
  other.click("Skip")
  expect scores(one) == ["♥18", "♥14"] and scores(other) == ["♥19", "♥11"]
  expect scores(open_tab("/")) == ["♥19", "♥11"]
}
