// What's kept for each cupboard, and what a reload finds. Tabs that disagree are in
// conflicts.tests, and there are also damage.tests, full_storage.tests and older_saves.tests.
import random
import test_tabs { BrowserTab, css, open_tab, wait }
import time
import ./playing {
  copied_query, drawer, game_in, heading, households, introduce, open_first_cupboard, open_saved,
  recap, scores, start_game, stored_in, with_a_friend,
}
import ./samples { lost_game_link }

with test_tabs

// Takes a turn, takes one back or starts over, and lets the episodes and the rival finish.
fn change_game(tab: BrowserTab, cupboard: Int, edit rng: random.Rng) {
  spares = drawer(tab)
  match rng.below(6) {
    0 => start_game(tab, ["Kevin", "A friend"][rng.below(2)], "{cupboard}")
    1 | 2 if spares.size < 12 => tab.click("Undo")
    _ if spares.size == 2 => tab.click("Undo")
    else => introduce(tab, spares[rng.below(spares.size)])
  }

  wait(5m)
}

test "a move in a friend's cupboard leaves your own game as it was" {
  tab = open_first_cupboard()
  introduce(tab, "Khalid")
  wait(5m)
  tab.visit("/?deal=9999")
  introduce(tab, "Ada")
  tab.back()
  expect drawer(tab).size == 10 and scores(tab) == ["♥18", "♥11"]
}

test "each cupboard's game stays as it was left, whatever is played in the others" {
  set_time_limit(120s)
  var rng = random.new(each(0..4)), left = Map<Int, List<Text>>()
  tab = open_tab("/")
  for _ in 0..12 {
    cupboard = 1 + rng.below(3)
    tab.visit("/?deal={cupboard}")
    if left.get(cupboard) is some(game) { expect game_in(tab) == game }
    change_game(tab, cupboard, edit rng)
    left[cupboard] = game_in(tab)
  }
}

test "a cupboard with no game takes the latest game's opponent, and a visit saves nothing" {
  tab = open_tab("/{lost_game_link(4)}")
  saved = stored_in(tab)
  tab.visit("/?deal=12")
  expect heading(tab) == "Episode 1 of 10" and households(tab) == ["You", "Aunt Marge"]
  expect stored_in(tab) == saved
  other = open_tab("/")
  expect heading(other) == "Episode 5 of 10" and copied_query(other) == lost_game_link(4)
}

test "a reload on a first visit doesn't deal another cupboard" {
  tab = open_tab("/")
  tags = tab.texts(css(".name-tag"))
  tab.reload()
  expect tab.texts(css(".name-tag")) == tags
}

test "a reload doesn't swap your game for another tab's" {
  (mine, other) = (open_tab("/"), open_tab("/"))
  start_game(mine, "A friend", "1")
  introduce(mine, "Khalid")
  start_game(other, "Aunt Marge", "2")
  mine.reload()
  expect game_in(mine) == ["Player 1", "Player 2", "1. Player 1 added Khalid"]
}

test "a reload keeps the cupboard and its moves, however they came and whatever other tabs do" {
  set_time_limit(120s)
  address = each("/", "/?deal=soup", "/?deal=7")
  var rng = random.new(each(0..2))
  (tab, other) = (open_tab(address), open_tab("/?deal=8"))
  for step in 0..4 {
    change_game(other, 8, edit rng)
    (tags, moves) = (tab.texts(css(".name-tag")), recap(tab))
    tab.reload()
    expect tab.texts(css(".name-tag")) == tags and recap(tab) == moves
    if step == 1 { start_game(tab, "Kevin", "9") }
    change_game(tab, 10 + step, edit rng)
  }
}

test "a reload in the middle of an episode keeps the move, and the rival answers it" {
  tab = open_first_cupboard()
  introduce(tab, "Khalid")
  tab.visit(each("/", "/?deal=1", "/?deal=soup"))
  expect scores(tab) == ["♥18", "♥14"]
  wait(5m)
  expect drawer(tab).size == 10
}

test "a cupboard takes up one key, however much it's played" {
  tab = open_tab("{with_a_friend}Ada,Midge,Rita")
  for _ in 0..3 { tab.click("Undo") }
  expect tab.stored_keys(:local).size == 1
}

test "a save has its game, the time of each change, and its order" {
  tab = open_saved(7, "marge", "Clyde Ingrid")
  introduce(tab, "Stew")
  [(key, text)] = stored_in(tab).map((key, text) => (key, text)) else panic("there's one save")
  now = json.try_decode<Save>(text)?.order else panic("it can be read")
  expect key.starts_with("saves/7/") and time.date(Moment.from_ms(now)).year == 2027
  expect text.replace("{now}", "NOW")
    == `{"game":{"deal_number":7,"rival":"marge","moves":[2,8,17]},"history":[1000,NOW],"order":NOW}`
}
