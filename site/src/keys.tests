import test_tabs { BrowserTab }
import ./playing {
  drawer, heading, open_first_cupboard, open_friends_game, open_lost_game, scores, status,
}

with test_tabs

fn hold(tab: BrowserTab, keys: Str, repeats: Int) {
  held = keys.split('+').list()
  for key in held { tab.key_down(key) }
  for _ in 0..repeats { tab.key_repeat(held[held.size - 1]) }
  for key in reverse held { tab.key_up(key) }
}

test "a turn can be played by keys, but the rival's can't" {
  tab = open_first_cupboard()
  tab.press("left")
  expect tab.is_visible("Introduce Tubitha")
  for key in ["escape", "right", "i", "i", "n"] { tab.press(key) }
  expect status(tab) == "Ada asks Boris, who stays with Rita: 4 hearts to 3."
  for key in ["s", "right", "i"] { tab.press(key) }
  expect scores(tab) == ["♥17", "♥8"] and drawer(tab).size == 11
  tab.press("ctrl+z")
  expect drawer(tab).size == 12
}

test "the keys do nothing behind a dialog" {
  tab = open_first_cupboard()
  tab.click("Ada")
  tab.click("Rules")
  tab.press("i")
  tab.press("escape")
  expect tab.is_visible("Introduce Ada")
}

test "the Undo key does nothing before the first move" {
  tab = open_first_cupboard()
  tab.press("ctrl+z")
  expect scores(tab) == ["♥14", "♥14"] and drawer(tab).size == 12
}

test "holding Ctrl+Z takes back only one choice" {
  tab = open_lost_game()
  hold(tab, "ctrl+z", 10)
  if each(true, false) { tab.reload() }
  expect heading(tab) == "Episode 9 of 10" and scores(tab) == ["♥39", "♥33"]
  hold(tab, "ctrl+z", 0)
  expect heading(tab) == "Episode 7 of 10" and scores(tab) == ["♥35", "♥29"]
}

test "however long a shortcut is held, it takes back no more than one press does" {
  set_time_limit(120s)
  (tab, modifier) = (open_friends_game(), each("ctrl", "meta"))
  for command in commands {
    for repeats in [1, 3] {
      spares = drawer(tab).size
      hold(tab, command.keys.replace("mod", modifier), repeats)
      taken_back = drawer(tab).size - spares
      expect taken_back == if command.id == :undo { 1 } else { 0 }
    }
  }
}

test "a held arrow goes on through the drawer" {
  tab = open_first_cupboard()
  hold(tab, "right", 2)
  expect tab.is_visible("Introduce Ingrid")
}
