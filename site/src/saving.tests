import random
import test_tabs { BrowserTab, css, open_tab, wait }
import time
import ./lagging { LaggingTabs }
import ./playing {
  catching_up, drawer, game_in, heading, introduce, open_first_cupboard, open_saved, recap,
  saved_games, scores, standing, start_game, stored_in,
}
import ./samples { lost_game_link }

with test_tabs

test "a move in a friend's cupboard leaves your own game as it was" {
  tab = open_first_cupboard()
  introduce(tab, "Khalid")
  wait(5m)
  tab.visit("/?deal=9999")
  introduce(tab, "Ada")
  tab.back()
  expect drawer(tab).size == 10 and scores(tab) == ["♥18", "♥11"]
}

// Takes a turn, takes one back or starts over, and lets the episodes and the rival finish.
fn change_game(tab: BrowserTab, cupboard: Int, edit rng: random.Rng) {
  spares = drawer(tab)
  match rng.below(6) {
    0 => start_game(tab, ["Kevin", "A friend"][rng.below(2)], "{cupboard}")
    1 | 2 if spares.size < 12 => tab.click("Undo")
    _ if spares.size == 2 => tab.click("Undo")
    else => introduce(tab, spares[rng.below(spares.size)])
  }

  wait(5m)
}

test "each cupboard's game stays as it was left, whatever is played in the others" {
  set_time_limit(120s)
  var rng = random.new(each(0..4)), left = Map<Int, List<Text>>()
  tab = open_tab("/")
  for _ in 0..12 {
    cupboard = 1 + rng.below(3)
    tab.visit("/?deal={cupboard}")
    if left.get(cupboard) is some(game) { expect game_in(tab) == game }
    change_game(tab, cupboard, edit rng)
    left[cupboard] = game_in(tab)
  }
}

test "the one game that the first version saved goes on, and joins the others" {
  tab = open_tab("/")
  tab.store(:local, "game", `{"deal_number":1,"moves":[10]}`)
  tab.visit("/?deal=9999")
  introduce(tab, "Ada")
  expect saved_games(tab) == [SavedGame { deal_number: 9999, rival: none, moves: [0] }]
  tab.visit("/?deal=1")
  expect game_in(tab) == ["Player 1", "Player 2", "1. Player 1 added Khalid"]
}

test "games that can't be read are put aside, and play goes on" {
  tab = open_first_cupboard()
  damaged = `{"games":[{"deal_number":1,"rival":null,"moves":[99]}]}`
  tab.store(:local, "games", damaged)
  tab.reload()
  introduce(tab, "Khalid")
  tab.reload()
  expect drawer(tab).size == 11 and tab.stored(:local, "games.unread") == damaged
}

test "the rival in a tab that you left behind doesn't erase the turns you've taken since" {
  behind = open_first_cupboard()
  introduce(behind, "Khalid")
  behind.click("Pause")
  ahead = open_first_cupboard()
  wait(1m)
  introduce(ahead, "Jarvis")
  wait(2m)
  game = game_in(ahead)

  behind.click("Resume")
  wait(2m)
  ahead.reload()
  expect drawer(ahead).size == 8 and game_in(ahead) == game
}

test "among three tabs, a game is changed only from one that shows it as it stands" {
  set_time_limit(120s)
  var rng = random.new(each(0..4))
  tabs = List.filled_by(3, _ => open_first_cupboard())
  var standing = game_in(tabs[0]), stale_changes = 0
  for _ in 0..10 {
    tab = tabs[rng.below(3)]
    (before, spares) = (game_in(tab), drawer(tab))
    if spares.size == 2 or (spares.size < 12 and rng.below(3) == 0) {
      tab.click("Undo")
    } else {
      introduce(tab, spares[rng.below(spares.size)])
    }

    wait(2m)
    if before == standing {
      expect game_in(tab) != standing
      standing = game_in(tab)
    } else {
      expect game_in(tab) == standing
      stale_changes += 1
    }

    visitor = open_first_cupboard()
    expect game_in(visitor) == standing
    visitor.close()
  }

  expect stale_changes > 0
}

test "a reload on a first visit doesn't deal another cupboard" {
  tab = open_tab("/")
  tags = tab.texts(css(".name-tag"))
  tab.reload()
  expect tab.texts(css(".name-tag")) == tags
}

test "a reload doesn't swap your game for another tab's" {
  (mine, other) = (open_tab("/"), open_tab("/"))
  start_game(mine, "A friend", "1")
  introduce(mine, "Khalid")
  start_game(other, "Aunt Marge", "2")
  mine.reload()
  expect game_in(mine) == ["Player 1", "Player 2", "1. Player 1 added Khalid"]
}

test "a reload keeps the cupboard and its moves, however they came and whatever other tabs do" {
  set_time_limit(120s)
  address = each("/", "/?deal=soup", "/?deal=7")
  var rng = random.new(each(0..2))
  (tab, other) = (open_tab(address), open_tab("/?deal=8"))
  for step in 0..4 {
    change_game(other, 8, edit rng)
    (tags, moves) = (tab.texts(css(".name-tag")), recap(tab))
    tab.reload()
    expect tab.texts(css(".name-tag")) == tags and recap(tab) == moves
    if step == 1 { start_game(tab, "Kevin", "9") }
    change_game(tab, 10 + step, edit rng)
  }
}

const with_marge = "/{lost_game_link(4)}"
const with_a_friend = "/?deal=12&with=friend&moves="

fn after_reloading(edit browser: LaggingTabs, tabs: [BrowserTab]) -> List<Text> {
  browser.hear_all()
  for tab in tabs { tab.reload() }
  tabs.map(tab => standing(tab))
}

fn add_pieces(edit browser: LaggingTabs, tab: BrowserTab, names: Str) {
  for name in names.split(' ') {
    introduce(tab, name)
    tab.click("Skip")
    browser.send()
  }
}

test "two links that load at once are both kept" {
  var browser = LaggingTabs()
  (a, b) = (browser.add(), browser.add())
  a.visit("{with_a_friend}Ada,Midge,Rita")
  browser.send()
  b.visit(with_marge)
  expect after_reloading(edit browser, [a, b])
    == ["Episode 4 of 10 ♥25 ♥14", "Episode 5 of 10 ♥25 ♥25"]
}

test "a move is kept while another cupboard's link is loading" {
  var browser = LaggingTabs()
  (a, b) = (browser.open("{with_a_friend}Ada"), browser.add())
  add_pieces(edit browser, a, "Midge")
  b.visit(with_marge)
  expect after_reloading(edit browser, [a, b])
    == ["Episode 3 of 10 ♥18 ♥17", "Episode 5 of 10 ♥25 ♥25"]
}

test "a link asks before it replaces a move that was made while it was loading" {
  var browser = LaggingTabs()
  (a, b) = (browser.open("{with_a_friend}Ada"), browser.add())
  add_pieces(edit browser, a, "Midge")
  b.visit("{with_a_friend}Ada,Rita")
  browser.hear_all()
  expect b.is_visible("Replace your game in cupboard 12?") and not a.is_visible(catching_up)
  (answer, piece) = each(("Keep my game", "Midge"), ("Open the link's game", "Rita"))
  b.click(answer)
  _ = after_reloading(edit browser, [a])
  expect recap(a).last() == "2. Player 2 added {piece}" and game_in(b) == game_in(a)
}

// Until Resume, she makes no move, as if her tab were busy.
fn keep_the_landlady_waiting(edit browser: LaggingTabs) -> BrowserTab {
  tab = browser.open("/?deal=2")
  start_game(tab, "The Landlady", "2")
  introduce(tab, "Boris")
  tab.click("Pause")
  browser.send()
  tab
}

test "a rival whose tab was busy erases no move in another cupboard" {
  var browser = LaggingTabs()
  a = browser.open("{with_a_friend}Ada")
  b = keep_the_landlady_waiting(edit browser)
  browser.hear(a)
  add_pieces(edit browser, a, "Midge Rita Edna")
  b.click("Resume")
  wait(2m)
  expect after_reloading(edit browser, [a, b])
    == ["Episode 5 of 10 ♥25 ♥14", "Episode 3 of 10 ♥15 ♥17"]
}

test "a rival whose tab was busy erases no move in her own cupboard, and that tab catches up" {
  var browser = LaggingTabs()
  b = keep_the_landlady_waiting(edit browser)
  a = browser.open("/?deal=2")
  wait(2m)
  introduce(a, "Ada")
  wait(2m)
  browser.send()
  b.click("Resume")
  wait(2m)
  browser.hear_all()
  expect b.is_visible(catching_up) and not a.is_visible(catching_up)
  expect [standing(a), standing(b)] + after_reloading(edit browser, [a, b])
    == List.filled(4, "Episode 5 of 10 ♥17 ♥28")
}

test "however far tabs lag, a game is changed only by one that has heard of all its changes" {
  set_time_limit(120s)
  var rng = random.new(each(0..6)), browser = LaggingTabs()
  cupboards = [12, 12, 12, 7]
  tabs = [
    browser.open("{with_a_friend}Ada"),
    browser.open("/?deal=12"),
    browser.open("/?deal=12"),
    browser.open("/?deal=7&with=friend&moves=Clyde"),
  ]

  visitor = browser.add()
  browser.hear_all()
  var games = Map.of([0, 3], at => (cupboards[at], game_in(tabs[at])))
  var has_missed_a_change = Set<Int>(), has_gone_astray = Set<Int>()
  for _ in 0..14 {
    at = rng.below(4)
    (tab, cupboard) = (tabs[at], cupboards[at])
    if rng.below(3) == 0 {
      browser.hear(tab)
      _ = has_missed_a_change.swap_remove(at)
      if has_gone_astray.swap_remove(at) { expect game_in(tab) == games.get(cupboard) }
    }

    (before, spares, texts) = (game_in(tab), drawer(tab), stored_in(tab))
    starts_over = spares.size == 2 or (spares.size < 12 and rng.below(6) == 0)
    if starts_over {
      start_game(tab, "A friend", "{cupboard}")
    } else if spares.size < 12 and rng.below(3) == 0 {
      tab.click("Undo")
    } else {
      introduce(tab, spares[rng.below(spares.size)])
    }

    if tab.is_visible("Skip") { tab.click("Skip") }
    browser.send()
    if has_missed_a_change.has(at) {
      if stored_in(tab) != texts { _ = has_gone_astray.add(at) }
    } else if starts_over or before == games.get(cupboard) {
      expect game_in(tab) != before
      games[cupboard] = game_in(tab)
      for other in 0..4 {
        if other != at and cupboards[other] == cupboard { _ = has_missed_a_change.add(other) }
      }
    }

    browser.hear(visitor)
    visitor.visit("/?deal={cupboard}")
    expect game_in(visitor) == games.get(cupboard)
  }

  for cupboard, game in games {
    visitor.visit("/?deal={cupboard}")
    expect game_in(visitor) == game
  }
}

test "a tab that stalled catches up as it wakes, and one that was just idle waits for its own move" {
  var browser = LaggingTabs()
  (a, b) = (browser.open("{with_a_friend}Ada"), browser.open("/?deal=12"))
  add_pieces(edit browser, a, "Midge")
  has_stalled = each(true, false)
  if has_stalled { wait(4s) }
  add_pieces(edit browser, a, "Rita")
  browser.hear_all()
  expect b.count(css(".toast"), showing: catching_up) == if has_stalled { 1 } else { 0 }
  expect heading(b) == if has_stalled { "Episode 4 of 10" } else { "Episode 2 of 10" }
}

test "a tab that missed a move while it was loading catches up" {
  var browser = LaggingTabs()
  (a, b) = (browser.open("{with_a_friend}Ada"), browser.add())
  add_pieces(edit browser, a, "Midge")
  b.visit("/?deal=12")
  browser.hear_all()
  expect b.is_visible(catching_up) and standing(b) == "Episode 3 of 10 ♥18 ♥17"
}

test "if two moves cross, even in one millisecond, both tabs end up with the same one" {
  var browser = LaggingTabs()
  (a, b) = (browser.open("{with_a_friend}Ada"), browser.open("/?deal=12"))
  wait(1s)
  introduce(a, "Midge")
  wait(each(0ms, 1ms))
  introduce(b, "Rita")
  browser.hear_all()
  expect a.is_visible(catching_up) != b.is_visible(catching_up)
  wait(1m)
  game = game_in(a)
  expect game.size == 4 and game_in(b) == game and game_in(browser.open("/")) == game
}

test "a link that goes on from the move that it missed still opens without asking" {
  var browser = LaggingTabs()
  (a, b) = (browser.open("{with_a_friend}Ada"), browser.add())
  add_pieces(edit browser, a, "Midge")
  b.visit("{with_a_friend}Ada,Midge,Rita")
  browser.hear_all()
  expect after_reloading(edit browser, [a, b]) == List.filled(2, "Episode 4 of 10 ♥25 ♥14")
}

test "a link that two tabs opened at once isn't opened again after an Undo" {
  var browser = LaggingTabs()
  (a, b) = (browser.add(), browser.add())
  for tab in [a, b] {
    tab.visit("{with_a_friend}Ada,Midge,Rita")
    browser.send()
  }

  browser.hear_all()
  b.click("Undo")
  expect not b.is_visible(catching_up)
  expect after_reloading(edit browser, [a, b]) == List.filled(2, "Episode 3 of 10 ♥18 ♥17")
}

test "a cupboard takes up one key, however much it's played" {
  tab = open_tab("{with_a_friend}Ada,Midge,Rita")
  for _ in 0..3 { tab.click("Undo") }
  expect tab.stored_keys(:local).size == 1
}

test "games that there was no room for are stored with the next move that there's room for" {
  warning = "Your changes couldn't be saved on this device."
  tab = open_tab("{with_a_friend}Ada")
  tab.set_storage_full(true)
  introduce(tab, "Midge")
  start_game(tab, "A friend", "1")
  expect tab.count(css(".toast"), showing: warning) == 1
  tab.set_storage_full(false)
  introduce(tab, "Khalid")
  wait(1s)
  expect not tab.is_visible(warning)
  tab.visit("/")
  expect scores(tab) == ["♥18", "♥14"]
  tab.visit("/?deal=12")
  expect standing(tab) == "Episode 3 of 10 ♥18 ♥17"
}

test "a move that there was no room for doesn't erase one that another tab stored later" {
  var browser = LaggingTabs()
  (a, b) = (browser.open("{with_a_friend}Ada"), browser.open("/?deal=12"))
  b.set_storage_full(true)
  add_pieces(edit browser, b, "Rita")
  b.set_storage_full(false)
  add_pieces(edit browser, a, "Midge")
  browser.hear_all()
  expect b.is_visible(catching_up)
  start_game(b, "A friend", "1")
  expect after_reloading(edit browser, [a]) == ["Episode 3 of 10 ♥18 ♥17"]
}

test "a save has its game, the time of each change, and its order" {
  tab = open_saved(7, "marge", "Clyde Ingrid")
  introduce(tab, "Stew")
  [(key, text)] = stored_in(tab).map((key, text) => (key, text)) else panic("there's one save")
  now = json.try_decode<Save>(text)?.order else panic("it can be read")
  expect key.starts_with("saves/7/") and time.date(Moment.from_ms(now)).year == 2027
  expect text.replace("{now}", "NOW")
    == `{"game":{"deal_number":7,"rival":"marge","moves":[2,8,17]},"history":[1000,NOW],"order":NOW}`
}
