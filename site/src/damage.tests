// Saves that can't be read, or whose moves can't all be made, in any version's format.
import random
import test_tabs { open_tab }
import ./playing {
  browser_with, copied_query, damage_notice, drawer, introduce, notices, replace_question, scores,
  standing, standing_at,
}
import ./samples { friendly_json, list_json, lost_game_link, lost_json }

with test_tabs

// Replaces some of a text with something that may upset a reader of JSON.
fn spoil(text: Str, edit rng: random.Rng) -> Text {
  junk = ["", "0", "7", "-", "x", ",", `"`, `\`, "[", "]", `{`, `}`, `},{`, "null", "é"]
  from = rng.below(text.size)
  to = min(from + [0, 1, 2, 40][rng.below(4)], text.size)
  "{text[..from]}{junk[rng.below(junk.size)]}{text[to..]}"
}

test "a damaged game in an older list costs only itself, and the page says so once" {
  set_time_limit(120s)
  (sound, spoiled) = each(("16", "20"), (":12", ":0"), (":12", ":7"))
  text = list_json([friendly_json.replace(sound, spoiled), lost_json])
  tab = browser_with("games", text)
  expect standing_at(tab, "/?deal=7") == "The end ♥41 ♥44" and tab.is_visible(damage_notice)
  expect tab.stored(:local, "games.unread") == text
  tab.visit("/?deal=7&with=kevin&moves=Fern,Hugo")
  expect tab.is_visible(replace_question) and not tab.is_visible(damage_notice)
  expect standing_at(tab, "/?deal=12").starts_with("Episode 1 of 10")
    and not tab.is_visible(damage_notice)
}

test "if no game can be made out, the page says so once, puts the text aside, and plays on" {
  set_time_limit(120s)
  no_such_piece = `{"deal_number":1,"rival":null,"moves":[99]}`
  key = each("games", "game")
  text = each("", "soup", if key == "games" { list_json([no_such_piece]) } else { no_such_piece })
  tab = browser_with(key, text)
  expect standing_at(tab, "/?deal=1") == "Episode 1 of 10 ♥14 ♥14" and drawer(tab).size == 12
  expect tab.is_visible(damage_notice)
  tab.reload()
  expect not tab.is_visible(damage_notice) and tab.stored(:local, "{key}.unread") == text
  introduce(tab, "Khalid")
  tab.reload()
  expect drawer(tab).size == 11 and tab.stored(:local, "{key}.unread") == text
}

test "the first version's game is played only as far as it's legal" {
  tab = browser_with("game", `{"deal_number":1,"rival":null,"moves":[10,10,0]}`)
  tab.visit("/?deal=1")
  expect scores(tab) == ["♥18", "♥14"] and drawer(tab).size == 11
}

test "a save in which a piece comes twice is played up to there, and goes on with no notice" {
  save = `{"game":{"deal_number":12,"moves":[0,12,0,16]},"history":[1000],"order":1000}`
  tab = browser_with("saves/12/a", save)
  expect standing_at(tab, "/?deal=12") == "Episode 3 of 10 ♥18 ♥17" and notices(tab) == []
  introduce(tab, "Rita")
  tab.reload()
  expect standing(tab) == "Episode 4 of 10 ♥25 ♥14"
}

test "damage is reported at each visit, until there's room to put it aside" {
  tab = browser_with("saves/12/a", "soup")
  for (is_full, is_reported) in [(true, true), (true, true), (false, true), (false, false)] {
    tab.set_storage_full(is_full)
    tab.visit("/?deal=7")
    expect tab.is_visible(damage_notice) == is_reported
  }

  for key in ["saves/12/a", "saves/12/a.unread"] { expect tab.stored(:local, key) == "soup" }
}

test "a new tab opens the latest game, even if another's order was damaged to the largest" {
  set_time_limit(120s)
  save = `{"game":{"deal_number":12,"moves":[0,12]},"history":[1000],"order":ORDER}`
  tab = browser_with("saves/12/a", save.replace("ORDER", "{Int.max_value() - each(0, 1)}"))
  expect standing_at(tab, "/") == "Episode 3 of 10 ♥18 ♥17" and notices(tab) == []
  for link in [lost_game_link(4), "?deal=1&with=friend&moves=Ada", lost_game_link(6)] {
    tab.visit("/{link}")
    expect copied_query(open_tab("/")) == link
  }

  expect standing_at(tab, "/?deal=12") == "Episode 3 of 10 ♥18 ♥17" and notices(tab) == []
}

test "a damaged save is put aside, and its cupboard starts afresh" {
  set_time_limit(120s)
  tab = browser_with("games", list_json([friendly_json, lost_json]))
  tab.visit("/?deal=12")
  introduce(tab, "Edna")
  key = tab.stored_keys(:local).first_where(it => it != "games") else panic("the move was saved")
  spoiled = tab.stored(:local, key)?.replace(":12,", each(":0,", ":7,")) else panic("it's listed")
  tab.store(:local, key, spoiled)
  expect standing_at(tab, "/?deal=7") == "The end ♥41 ♥44" and tab.is_visible(damage_notice)
  expect standing_at(tab, "/?deal=12").starts_with("Episode 1 of 10")
    and not tab.is_visible(damage_notice)
  introduce(tab, "Ada")
  expect standing_at(tab, "/") == "Episode 2 of 10 ♥20 ♥8" and not tab.is_visible(damage_notice)
  expect tab.stored(:local, "{key}.unread") == spoiled
}

test "whatever happens to one cupboard's save, old or new, the games on either side of it open" {
  set_time_limit(120s)
  var rng = random.new(each(0..3))
  unfinished = `{"deal_number":9999,"moves":[0]}`
  tab = browser_with("games", list_json([unfinished, lost_json]))
  others = ["/?deal=9999", "/?deal=7"]
  games = others.map(address => standing_at(tab, address))
  tab.visit("/?deal=12&with=friend&moves=Ada")
  key = tab.stored_keys(:local).first_where(it => it != "games") else panic("the link was saved")
  newer = tab.stored(:local, key) else panic("it's listed")
  for _ in 0..5 {
    tab.store(:local, "games", list_json([unfinished, spoil(friendly_json, edit rng), lost_json]))
    tab.store(:local, key, spoil(newer, edit rng))
    expect others.map(address => standing_at(tab, address)) == games
  }
}
