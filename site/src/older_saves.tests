// Saves that earlier versions wrote. What the page does with damaged ones is in damage.tests.
import test_tabs { css, open_tab }
import ./playing {
  browser_with, catching_up, copied_query, damage_notice, game_in, heading, introduce, morals,
  open_hindsight, rows, saved_games, scores, standing_at,
}
import ./samples { friendly_json, game_json, list_json, lost_game, lost_game_link, lost_json }

const before = `{"deal_number":7,"rival":"marge","moves":[2,8,17,4]}`
const middle = `{"deal_number":12,"rival":"kevin","moves":[0,12,16]}`
const after = `{"deal_number":2,"moves":[1]}`

test "the one game that the first version saved goes on, and joins the others" with test_tabs {
  tab = open_tab("/")
  tab.store(:local, "game", `{"deal_number":1,"moves":[10]}`)
  tab.visit("/?deal=9999")
  introduce(tab, "Ada")
  expect saved_games(tab) == [SavedGame { deal_number: 9999, rival: none, moves: [0] }]
  tab.visit("/?deal=1")
  expect game_in(tab) == ["Player 1", "Player 2", "1. Player 1 added Khalid"]
}

test "a game that the first version saved has Hindsight too, whatever follows its tenth move"
    with test_tabs {
  tab = browser_with("game", game_json(7, "marge", "{lost_game.join(" ")} Fern"))
  tab.visit("/?deal=7")
  open_hindsight(tab)
  expect morals(tab) == ["Your last chance to win was episode 9."] and rows(tab).size == 5
}

test "the games in an older list open as they stood, and a new tab opens the latest"
    with test_tabs {
  tab = browser_with("games", list_json([friendly_json, lost_json]))
  expect standing_at(tab, "/") == "Episode 4 of 10 ♥25 ♥14" and not tab.is_visible(damage_notice)
  expect standing_at(tab, "/?deal=7") == "The end ♥41 ♥44" and not tab.is_visible(damage_notice)
}

test "all three versions' saves can be in one browser" with test_tabs {
  set_time_limit(120s)
  tab = browser_with("game", `{"deal_number":1,"moves":[10]}`)
  tab.store(:local, "games", list_json([
    friendly_json,
    `{"deal_number":2,"rival":"landlady","moves":[1,3]}`,
  ]))
  tab.store(
    :local,
    "saves/7/a",
    `{"game":{"deal_number":7,"rival":"marge","moves":[2,8,17,4]},"history":[1000],"order":1000}`,
  )
  expect standing_at(tab, "/") == "Episode 5 of 10 ♥25 ♥25"
    and copied_query(tab) == lost_game_link(4)

  // The list took the place of the first version's game.
  expect standing_at(tab, "/?deal=1") == "Episode 1 of 10 ♥14 ♥14"
  tab.click("New game")
  tab.click("Or go back to an unfinished game")
  expect tab.texts(css("details button")) == [
    "Cupboard 7 with Aunt Marge, episode 5",
    "Cupboard 12 with a friend, episode 4",
    "Cupboard 2 with The Landlady, episode 3",
  ]
  tab.click("Cupboard 2 with The Landlady, episode 3")
  expect scores(tab) == ["♥15", "♥17"] and tab.address() == "/?deal=2"
  expect copied_query(open_tab("/")) == "?deal=2&with=landlady&moves=Boris,Dot"
}

test "a game in an older list has its Hindsight and its warning, and goes on in any tab"
    with test_tabs {
  set_time_limit(120s)
  tab = browser_with("games", list_json([lost_json]))
  tab.visit("/?deal=7")
  other = open_tab("/?deal=7")
  open_hindsight(tab)
  expect morals(tab) == ["Your last chance to win was episode 9."]
  tab.click("New game")
  tab.type("Cupboard number", "7")
  expect tab.is_visible("This will replace your finished game in that cupboard.")
  tab.click("Cancel")

  other.click("Undo")
  tab.click("Play from here, episode 3")
  tab.click("Rewrite the ending")
  expect heading(tab) == "Episode 9 of 10"
  expect tab.is_visible(catching_up)
  expect standing_at(tab, "/") == "Episode 9 of 10 ♥39 ♥33"
  expect tab.stored(:local, "games") == list_json([lost_json])
}

test "any change to one game's text in a list leaves the others to be salvaged, in order" (
  junk: Text,
) {
  others = [before, after].filter_map(text => json.try_decode<SavedGame>(text))
  for from in 0..middle.size {
    for to in [from, from + 1, middle.size] {
      text = list_json([before, "{middle[..from]}{junk}{middle[to..]}", after])
      games = salvage(text)
      expect games.first() == others[0] and games.last() == others[1]
    }
  }
}

test "a game whose number was damaged doesn't take the place of that cupboard's own" {
  own = SavedGame { deal_number: 7, rival: :marge, moves: [2, 8] }
  stray = SavedGame { ..own, moves: each([], [2], [0, 12, 16], [2, 8, 17, 0]) }
  expect one_for_each_cupboard([stray, own]) == [own]
  expect one_for_each_cupboard([own, stray]) == [own]
}
