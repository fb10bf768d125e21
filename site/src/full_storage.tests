// A browser that has no room for another save.
import test_tabs { css, open_tab, wait }
import ./lagging { LaggingTabs }
import ./playing {
  catching_up, drawer, introduce, open_first_cupboard, scores, standing_at, start_game,
  with_a_friend,
}

with test_tabs

const warning = "Your changes couldn't be saved on this device."

test "a game goes on when the browser has no room to save it" {
  tab = open_first_cupboard()
  introduce(tab, "Khalid")
  tab.set_storage_full(true)
  wait(2m)
  introduce(tab, "Jarvis")
  wait(2m)
  expect drawer(tab).size == 8 and tab.is_visible(warning)
  tab.set_storage_full(false)
  tab.click("Undo")
  tab.reload()
  expect drawer(tab).size == 10
}

test "games that there was no room for are stored with the next move that there's room for" {
  tab = open_tab("{with_a_friend}Ada")
  tab.set_storage_full(true)
  introduce(tab, "Midge")
  start_game(tab, "A friend", "1")
  expect tab.count(css(".toast"), showing: warning) == 1
  tab.set_storage_full(false)
  introduce(tab, "Khalid")
  wait(1s)
  expect not tab.is_visible(warning)
  tab.visit("/")
  expect scores(tab) == ["♥18", "♥14"]
  expect standing_at(tab, "/?deal=12") == "Episode 3 of 10 ♥18 ♥17"
}

test "a move that there was no room for doesn't erase one that another tab stored later" {
  var browser = LaggingTabs()
  (a, b) = (browser.open("{with_a_friend}Ada"), browser.open("/?deal=12"))
  b.set_storage_full(true)
  browser.add_pieces(b, "Rita")
  b.set_storage_full(false)
  browser.add_pieces(a, "Midge")
  browser.hear_all()
  expect b.is_visible(catching_up)
  start_game(b, "A friend", "1")
  expect browser.after_reloading([a]) == ["Episode 3 of 10 ♥18 ♥17"]
}
