import random
import test_tabs { open_tab }
import ./playing {
  browser_with, catching_up, heading, introduce, morals, open_hindsight, replace_question,
  standing_at,
}
import ./samples { game_json, lost_game }

with test_tabs

const notice = "A saved game couldn't be read."
const ending = game_json(7, "marge", lost_game.join(" "))
const friendly = `{"deal_number":12,"moves":[0,12,16]}`

// As the page kept them when they were all in one list.
fn listed(games: [Str]) -> Text { `{"games":[` + games.join(",") + "]}" }

test "the games in an older list open as they stood, and a new tab opens the latest" {
  tab = browser_with("games", listed([friendly, ending]))
  expect standing_at(tab, "/") == "Episode 4 of 10 ♥25 ♥14" and not tab.is_visible(notice)
  expect standing_at(tab, "/?deal=7") == "The end ♥41 ♥44" and not tab.is_visible(notice)
}

test "a damaged game in an older list costs only itself, and the page says so once" {
  set_time_limit(120s)
  spoiled =
    each(friendly.replace("16", "20"), friendly.replace(":12", ":0"), friendly.replace(":12", ":7"))
  text = listed([spoiled, ending])
  tab = browser_with("games", text)
  expect standing_at(tab, "/?deal=7") == "The end ♥41 ♥44" and tab.is_visible(notice)
  expect tab.stored(:local, "games.unread") == text
  tab.visit("/?deal=7&with=kevin&moves=Fern,Hugo")
  expect tab.is_visible(replace_question) and not tab.is_visible(notice)
  expect standing_at(tab, "/?deal=12").starts_with("Episode 1 of 10") and not tab.is_visible(notice)
}

test "if no game can be made out, the page opens without them, and says so once" {
  (key, text) = (each("games", "game"), each("", "soup"))
  tab = browser_with(key, text)
  expect standing_at(tab, "/?deal=7") == "Episode 1 of 10 ♥14 ♥14" and tab.is_visible(notice)
  tab.reload()
  expect not tab.is_visible(notice) and tab.stored(:local, "{key}.unread") == text
}

test "a damaged save is put aside, and its cupboard starts afresh" {
  set_time_limit(120s)
  tab = browser_with("games", listed([friendly, ending]))
  tab.visit("/?deal=12")
  introduce(tab, "Edna")
  key = tab.stored_keys(:local).first_where(it => it != "games") else panic("the move was saved")
  spoiled = tab.stored(:local, key)?.replace(":12,", each(":0,", ":7,")) else panic("it's listed")
  tab.store(:local, key, spoiled)
  expect standing_at(tab, "/?deal=7") == "The end ♥41 ♥44" and tab.is_visible(notice)
  expect standing_at(tab, "/?deal=12").starts_with("Episode 1 of 10") and not tab.is_visible(notice)
  introduce(tab, "Ada")
  expect standing_at(tab, "/") == "Episode 2 of 10 ♥20 ♥8" and not tab.is_visible(notice)
  expect tab.stored(:local, "{key}.unread") == spoiled
}

// Replaces some of a text with something that may upset a reader of JSON.
fn spoil(text: Str, edit rng: random.Rng) -> Text {
  junk = ["", "0", "7", "-", "x", ",", `"`, `\`, "[", "]", `{`, `}`, `},{`, "null", "é"]
  from = rng.below(text.size)
  to = min(from + [0, 1, 2, 40][rng.below(4)], text.size)
  "{text[..from]}{junk[rng.below(junk.size)]}{text[to..]}"
}

test "whatever happens to one cupboard's save, old or new, the games on either side of it open" {
  set_time_limit(120s)
  var rng = random.new(each(0..3))
  unfinished = `{"deal_number":9999,"moves":[0]}`
  tab = browser_with("games", listed([unfinished, ending]))
  others = ["/?deal=9999", "/?deal=7"]
  games = others.map(address => standing_at(tab, address))
  tab.visit("/?deal=12&with=friend&moves=Ada")
  key = tab.stored_keys(:local).first_where(it => it != "games") else panic("the link was saved")
  newer = tab.stored(:local, key) else panic("it's listed")
  for _ in 0..5 {
    tab.store(:local, "games", listed([unfinished, spoil(friendly, edit rng), ending]))
    tab.store(:local, key, spoil(newer, edit rng))
    expect others.map(address => standing_at(tab, address)) == games
  }
}

test "a game in an older list has its Hindsight and its warning, and goes on in any tab" {
  set_time_limit(120s)
  tab = browser_with("games", listed([ending]))
  tab.visit("/?deal=7")
  other = open_tab("/?deal=7")
  open_hindsight(tab)
  expect morals(tab) == ["Your last chance to win was episode 9."]
  tab.click("New game")
  tab.type("Cupboard number", "7")
  expect tab.is_visible("This will replace your finished game in that cupboard.")
  tab.click("Cancel")

  other.click("Undo")
  tab.click("Play from here, episode 3")
  tab.click("Rewrite the ending")
  expect heading(tab) == "Episode 9 of 10"
  expect tab.is_visible(catching_up)
  expect standing_at(tab, "/") == "Episode 9 of 10 ♥39 ♥33"
  expect tab.stored(:local, "games") == listed([ending])
}
