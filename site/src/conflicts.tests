// Several tabs at once, and when one catches up with another.
import random
import test_tabs { BrowserTab, becomes_true, css, open_blank_tab, open_tab, wait }
import ./lagging { LaggingTabs }
import ./playing {
  catching_up, drawer, game_in, heading, introduce, notices, open_first_cupboard, scores, standing,
  standing_at, start_game, status, stored_in, with_a_friend,
}

with test_tabs

// Until Resume, she makes no move, as if her tab were busy.
fn keep_the_landlady_waiting(edit browser: LaggingTabs) -> BrowserTab {
  tab = browser.open("/?deal=2")
  start_game(tab, "The Landlady", "2")
  introduce(tab, "Boris")
  tab.click("Pause")
  browser.send()
  tab
}

test "two tabs play at once without disturbing each other" {
  (one, other) = (open_tab("/?deal=5"), open_first_cupboard())
  introduce(one, "Ada")
  introduce(other, "Jarvis")
  one.click("Skip")
  other.click("Skip")
  expect scores(one) == ["♥17", "♥11"] and scores(other) == ["♥19", "♥11"]
  expect scores(open_tab("/")) == ["♥19", "♥11"]
}

test "if two tabs move in one game, the second catches up and says why" {
  (one, other) = (open_first_cupboard(), open_first_cupboard())
  introduce(one, "Khalid")
  introduce(other, "Jarvis")
  expect scores(other) == ["♥18", "♥14"] and other.is_visible(catching_up)

  // Both rivals then make the same move, which is no clash, so the later one's episode airs too.
  expect becomes_true(1m, () => status(one) == "Enter Ada, a small square yellow lid.")
  expect not one.is_visible(catching_up)
  wait(2m)
  expect drawer(one).size == 10 and drawer(other) == drawer(one)
}

test "the rival in a tab that you left behind doesn't erase the turns you've taken since" {
  behind = open_first_cupboard()
  introduce(behind, "Khalid")
  behind.click("Pause")
  ahead = open_first_cupboard()
  wait(1m)
  introduce(ahead, "Jarvis")
  wait(2m)
  game = game_in(ahead)

  behind.click("Resume")
  wait(2m)
  ahead.reload()
  expect drawer(ahead).size == 8 and game_in(ahead) == game
}

test "among three tabs, a game is changed only from one that shows it as it stands" {
  set_time_limit(120s)
  var rng = random.new(each(0..4))
  tabs = List.filled_by(3, _ => open_first_cupboard())
  var standing = game_in(tabs[0]), stale_changes = 0
  for _ in 0..10 {
    tab = tabs[rng.below(3)]
    (before, spares) = (game_in(tab), drawer(tab))
    if spares.size == 2 or (spares.size < 12 and rng.below(3) == 0) {
      tab.click("Undo")
    } else {
      introduce(tab, spares[rng.below(spares.size)])
    }

    wait(2m)
    if before == standing {
      expect game_in(tab) != standing
      standing = game_in(tab)
    } else {
      expect game_in(tab) == standing
      stale_changes += 1
    }

    visitor = open_first_cupboard()
    expect game_in(visitor) == standing
    visitor.close()
  }

  expect stale_changes > 0
}

test "a rival whose tab was busy erases no move in another cupboard" {
  var browser = LaggingTabs()
  a = browser.open("{with_a_friend}Ada")
  b = keep_the_landlady_waiting(edit browser)
  browser.hear(a)
  browser.add_pieces(a, "Midge Rita Edna")
  b.click("Resume")
  wait(2m)
  expect browser.after_reloading([a, b]) == ["Episode 5 of 10 ♥25 ♥14", "Episode 3 of 10 ♥15 ♥17"]
}

test "a rival whose tab was busy erases no move in her own cupboard, and that tab catches up" {
  var browser = LaggingTabs()
  b = keep_the_landlady_waiting(edit browser)
  a = browser.open("/?deal=2")
  wait(2m)
  introduce(a, "Ada")
  wait(2m)
  browser.send()
  b.click("Resume")
  wait(2m)
  browser.hear_all()
  expect b.is_visible(catching_up) and not a.is_visible(catching_up)
  expect [standing(a), standing(b)] + browser.after_reloading([a, b])
    == List.filled(4, "Episode 5 of 10 ♥17 ♥28")
}

test "a tab that stalled catches up as it wakes, and one that was just idle waits for its own move" {
  var browser = LaggingTabs()
  (a, b) = (browser.open("{with_a_friend}Ada"), browser.open("/?deal=12"))
  browser.add_pieces(a, "Midge")
  has_stalled = each(true, false)
  if has_stalled { wait(4s) }
  browser.add_pieces(a, "Rita")
  browser.hear_all()
  expect b.count(css(".toast"), showing: catching_up) == if has_stalled { 1 } else { 0 }
  expect heading(b) == if has_stalled { "Episode 4 of 10" } else { "Episode 2 of 10" }
}

test "a tab that missed a move while it was loading catches up" {
  var browser = LaggingTabs()
  (a, b) = (browser.open("{with_a_friend}Ada"), browser.add())
  browser.add_pieces(a, "Midge")
  b.visit("/?deal=12")
  browser.hear_all()
  expect b.is_visible(catching_up) and standing(b) == "Episode 3 of 10 ♥18 ♥17"
}

test "if two moves cross, even in one millisecond, both tabs end up with the same one" {
  var browser = LaggingTabs()
  (a, b) = (browser.open("{with_a_friend}Ada"), browser.open("/?deal=12"))
  wait(1s)
  introduce(a, "Midge")
  wait(each(0ms, 1ms))
  introduce(b, "Rita")
  browser.hear_all()
  expect a.is_visible(catching_up) != b.is_visible(catching_up)
  wait(1m)
  game = game_in(a)
  expect game.size == 4 and game_in(b) == game and game_in(browser.open("/")) == game
}

test "of two saves that went different ways, the earlier opens, and the next move leaves one key" {
  tab = open_blank_tab()
  earlier = `{"game":{"deal_number":12,"moves":[0,12]},"history":[1000,2000],"order":2000}`
  later = `{"game":{"deal_number":12,"moves":[0,16,12]},"history":[1000,3000,4000],"order":4000}`
  tab.store(:local, "saves/12/a", earlier)
  tab.store(:local, "saves/12/b", later)
  expect standing_at(tab, "/?deal=12") == "Episode 3 of 10 ♥18 ♥17" and notices(tab) == []
  introduce(tab, "Rita")
  tab.reload()
  expect standing(tab) == "Episode 4 of 10 ♥25 ♥14" and tab.stored_keys(:local).size == 1
}

test "however far tabs lag, a game is changed only by one that has heard of all its changes" {
  set_time_limit(120s)
  var rng = random.new(each(0..6)), browser = LaggingTabs()
  cupboards = [12, 12, 12, 7]
  tabs = [
    browser.open("{with_a_friend}Ada"),
    browser.open("/?deal=12"),
    browser.open("/?deal=12"),
    browser.open("/?deal=7&with=friend&moves=Clyde"),
  ]

  visitor = browser.add()
  browser.hear_all()
  var games = Map.of([0, 3], at => (cupboards[at], game_in(tabs[at])))
  var has_missed_a_change = Set<Int>(), has_gone_astray = Set<Int>()
  for _ in 0..14 {
    at = rng.below(4)
    (tab, cupboard) = (tabs[at], cupboards[at])
    if rng.below(3) == 0 {
      browser.hear(tab)
      _ = has_missed_a_change.swap_remove(at)
      if has_gone_astray.swap_remove(at) { expect game_in(tab) == games.get(cupboard) }
    }

    (before, spares, texts) = (game_in(tab), drawer(tab), stored_in(tab))
    starts_over = spares.size == 2 or (spares.size < 12 and rng.below(6) == 0)
    if starts_over {
      start_game(tab, "A friend", "{cupboard}")
    } else if spares.size < 12 and rng.below(3) == 0 {
      tab.click("Undo")
    } else {
      introduce(tab, spares[rng.below(spares.size)])
    }

    if tab.is_visible("Skip") { tab.click("Skip") }
    browser.send()
    if has_missed_a_change.has(at) {
      if stored_in(tab) != texts { _ = has_gone_astray.add(at) }
    } else if starts_over or before == games.get(cupboard) {
      expect game_in(tab) != before
      games[cupboard] = game_in(tab)
      for other in 0..4 {
        if other != at and cupboards[other] == cupboard { _ = has_missed_a_change.add(other) }
      }
    }

    browser.hear(visitor)
    visitor.visit("/?deal={cupboard}")
    expect game_in(visitor) == games.get(cupboard)
  }

  for cupboard, game in games {
    visitor.visit("/?deal={cupboard}")
    expect game_in(visitor) == game
  }
}
