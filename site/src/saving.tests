import random
import test_tabs { BrowserTab, css, open_tab, wait }
import time
import ./lagging { LaggingTabs }
import ./playing {
  catching_up, drawer, game_in, introduce, open_first_cupboard, open_saved, recap, saved_games,
  scores, standing, start_game, stored_in, with_a_friend,
}

with test_tabs

test "a move in a friend's cupboard leaves your own game as it was" {
  tab = open_first_cupboard()
  introduce(tab, "Khalid")
  wait(5m)
  tab.visit("/?deal=9999")
  introduce(tab, "Ada")
  tab.back()
  expect drawer(tab).size == 10 and scores(tab) == ["♥18", "♥11"]
}

// Takes a turn, takes one back or starts over, and lets the episodes and the rival finish.
fn change_game(tab: BrowserTab, cupboard: Int, edit rng: random.Rng) {
  spares = drawer(tab)
  match rng.below(6) {
    0 => start_game(tab, ["Kevin", "A friend"][rng.below(2)], "{cupboard}")
    1 | 2 if spares.size < 12 => tab.click("Undo")
    _ if spares.size == 2 => tab.click("Undo")
    else => introduce(tab, spares[rng.below(spares.size)])
  }

  wait(5m)
}

test "each cupboard's game stays as it was left, whatever is played in the others" {
  set_time_limit(120s)
  var rng = random.new(each(0..4)), left = Map<Int, List<Text>>()
  tab = open_tab("/")
  for _ in 0..12 {
    cupboard = 1 + rng.below(3)
    tab.visit("/?deal={cupboard}")
    if left.get(cupboard) is some(game) { expect game_in(tab) == game }
    change_game(tab, cupboard, edit rng)
    left[cupboard] = game_in(tab)
  }
}

test "the one game that the first version saved goes on, and joins the others" {
  tab = open_tab("/")
  tab.store(:local, "game", `{"deal_number":1,"moves":[10]}`)
  tab.visit("/?deal=9999")
  introduce(tab, "Ada")
  expect saved_games(tab) == [SavedGame { deal_number: 9999, rival: none, moves: [0] }]
  tab.visit("/?deal=1")
  expect game_in(tab) == ["Player 1", "Player 2", "1. Player 1 added Khalid"]
}

test "games that can't be read are put aside, and play goes on" {
  tab = open_first_cupboard()
  damaged = `{"games":[{"deal_number":1,"rival":null,"moves":[99]}]}`
  tab.store(:local, "games", damaged)
  tab.reload()
  introduce(tab, "Khalid")
  tab.reload()
  expect drawer(tab).size == 11 and tab.stored(:local, "games.unread") == damaged
}

test "a reload on a first visit doesn't deal another cupboard" {
  tab = open_tab("/")
  tags = tab.texts(css(".name-tag"))
  tab.reload()
  expect tab.texts(css(".name-tag")) == tags
}

test "a reload doesn't swap your game for another tab's" {
  (mine, other) = (open_tab("/"), open_tab("/"))
  start_game(mine, "A friend", "1")
  introduce(mine, "Khalid")
  start_game(other, "Aunt Marge", "2")
  mine.reload()
  expect game_in(mine) == ["Player 1", "Player 2", "1. Player 1 added Khalid"]
}

test "a reload keeps the cupboard and its moves, however they came and whatever other tabs do" {
  set_time_limit(120s)
  address = each("/", "/?deal=soup", "/?deal=7")
  var rng = random.new(each(0..2))
  (tab, other) = (open_tab(address), open_tab("/?deal=8"))
  for step in 0..4 {
    change_game(other, 8, edit rng)
    (tags, moves) = (tab.texts(css(".name-tag")), recap(tab))
    tab.reload()
    expect tab.texts(css(".name-tag")) == tags and recap(tab) == moves
    if step == 1 { start_game(tab, "Kevin", "9") }
    change_game(tab, 10 + step, edit rng)
  }
}

test "a cupboard takes up one key, however much it's played" {
  tab = open_tab("{with_a_friend}Ada,Midge,Rita")
  for _ in 0..3 { tab.click("Undo") }
  expect tab.stored_keys(:local).size == 1
}

test "games that there was no room for are stored with the next move that there's room for" {
  warning = "Your changes couldn't be saved on this device."
  tab = open_tab("{with_a_friend}Ada")
  tab.set_storage_full(true)
  introduce(tab, "Midge")
  start_game(tab, "A friend", "1")
  expect tab.count(css(".toast"), showing: warning) == 1
  tab.set_storage_full(false)
  introduce(tab, "Khalid")
  wait(1s)
  expect not tab.is_visible(warning)
  tab.visit("/")
  expect scores(tab) == ["♥18", "♥14"]
  tab.visit("/?deal=12")
  expect standing(tab) == "Episode 3 of 10 ♥18 ♥17"
}

test "a move that there was no room for doesn't erase one that another tab stored later" {
  var browser = LaggingTabs()
  (a, b) = (browser.open("{with_a_friend}Ada"), browser.open("/?deal=12"))
  b.set_storage_full(true)
  browser.add_pieces(b, "Rita")
  b.set_storage_full(false)
  browser.add_pieces(a, "Midge")
  browser.hear_all()
  expect b.is_visible(catching_up)
  start_game(b, "A friend", "1")
  expect browser.after_reloading([a]) == ["Episode 3 of 10 ♥18 ♥17"]
}

test "a save has its game, the time of each change, and its order" {
  tab = open_saved(7, "marge", "Clyde Ingrid")
  introduce(tab, "Stew")
  [(key, text)] = stored_in(tab).map((key, text) => (key, text)) else panic("there's one save")
  now = json.try_decode<Save>(text)?.order else panic("it can be read")
  expect key.starts_with("saves/7/") and time.date(Moment.from_ms(now)).year == 2027
  expect text.replace("{now}", "NOW")
    == `{"game":{"deal_number":7,"rival":"marge","moves":[2,8,17]},"history":[1000,NOW],"order":NOW}`
}
