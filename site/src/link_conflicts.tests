// When a link asks before it replaces your game, and links that race with other tabs.
import test_tabs { open_tab, wait }
import ./lagging { LaggingTabs }
import ./playing {
  catching_up, copied_query, copy_button, game_in, heading, introduce, morals, open_hindsight,
  recap, replace_question, start_game, stored_in, with_a_friend,
}
import ./samples { lost_game_link }

with test_tabs

const four_moves = lost_game_link(4)
const ten_moves = lost_game_link(10)
const friendly_question = "Replace your game in cupboard 12?"

test "a link asks before it costs you a move, whether or not your game is over" {
  set_time_limit(120s)
  (yours, theirs) = each(
    (four_moves, "?deal=7&with=marge&moves=Clyde,Fern,Stew,Edna,Lottie,Jarvis"),
    (four_moves, "?deal=7&with=friend&moves=Clyde,Ingrid,Stew,Edna"),
    (ten_moves, four_moves),
  )
  tab = open_tab("/{yours}")
  saved = stored_in(tab)
  tab.visit("/{theirs}")
  tab.reload()
  wait(1m)
  expect tab.is_visible(replace_question) and stored_in(tab) == saved
  tab.click("Keep my game")
  expect copied_query(tab) == yours and stored_in(tab) == saved
  tab.reload()
  expect not tab.is_visible(replace_question) and copied_query(tab) == yours

  tab.visit("/{theirs}")
  tab.click("Open the link's game")
  expect copied_query(tab) == theirs and copied_query(open_tab("/?deal=7")) == theirs
}

test "a link doesn't ask if it costs you nothing, and leaves other cupboards alone" {
  set_time_limit(120s)
  elsewhere = "?deal=12&with=friend&moves=Ada"
  tab = open_tab("/{elsewhere}")
  start_game(tab, "Kevin", "7")
  for link in [four_moves, four_moves, ten_moves] {
    tab.visit("/{link}")
    expect not tab.is_visible(replace_question) and copied_query(tab) == link
  }

  tab.visit("/?deal=12")
  expect copied_query(tab) == elsewhere
}

test "a link gives way to a move that another tab makes while it's asking" {
  playing = open_tab("/?deal=7&with=friend&moves=Fern")
  asking = open_tab("/{four_moves}")
  introduce(playing, "Hugo")
  asking.click("Open the link's game")
  expect asking.is_visible(catching_up)
  expect copied_query(asking) == "?deal=7&with=friend&moves=Fern,Hugo"
}

test "your own rival's move doesn't stop a link that you then agree to" {
  tab = open_tab("/?deal=7&with=kevin&moves=Fern")
  tab.visit("/{four_moves}")
  wait(each(1s, 3s, 2m))
  tab.click("Open the link's game")
  wait(2m)
  expect heading(tab) == "Episode 5 of 10" and copied_query(tab) == four_moves
}

test "the question is answered, and a link copied, by keys" {
  tab = open_tab("/?deal=7&with=friend&moves=Fern")
  tab.visit("/{four_moves}")
  tab.press("ctrl+z")  // The game's keys do nothing behind the question.
  expect tab.is_focused("Keep my game") and recap(tab) == ["1. Player 1 added Fern"]
  (answer, ending) = each(("tab enter", "Stew,Edna,Khalid"), ("escape", "=Fern,Clyde"))
  for key in "{answer} right i s".split(' ') { tab.press(key) }
  tab.focus("Sound")
  for key in ["tab", "enter"] { tab.press(key) }
  expect tab.is_focused(copy_button) and tab.copied() is some(link) and link.ends_with(ending)
}

test "two links that load at once are both kept" {
  var browser = LaggingTabs()
  (a, b) = (browser.add(), browser.add())
  a.visit("{with_a_friend}Ada,Midge,Rita")
  browser.send()
  b.visit("/{four_moves}")
  expect browser.after_reloading([a, b]) == ["Episode 4 of 10 ♥25 ♥14", "Episode 5 of 10 ♥25 ♥25"]
}

test "a move is kept while another cupboard's link is loading" {
  var browser = LaggingTabs()
  (a, b) = (browser.open("{with_a_friend}Ada"), browser.add())
  browser.add_pieces(a, "Midge")
  b.visit("/{four_moves}")
  expect browser.after_reloading([a, b]) == ["Episode 3 of 10 ♥18 ♥17", "Episode 5 of 10 ♥25 ♥25"]
}

test "a link asks before it replaces a move that was made while it was loading" {
  var browser = LaggingTabs()
  (a, b) = (browser.open("{with_a_friend}Ada"), browser.add())
  browser.add_pieces(a, "Midge")
  b.visit("{with_a_friend}Ada,Rita")
  browser.hear_all()
  expect b.is_visible(friendly_question) and not a.is_visible(catching_up)
  (answer, piece) = each(("Keep my game", "Midge"), ("Open the link's game", "Rita"))
  b.click(answer)
  _ = browser.after_reloading([a])
  expect recap(a).last() == "2. Player 2 added {piece}" and game_in(b) == game_in(a)
}

test "a link that goes on from the move that it missed still opens without asking" {
  var browser = LaggingTabs()
  (a, b) = (browser.open("{with_a_friend}Ada"), browser.add())
  browser.add_pieces(a, "Midge")
  b.visit("{with_a_friend}Ada,Midge,Rita")
  browser.hear_all()
  expect browser.after_reloading([a, b]) == List.filled(2, "Episode 4 of 10 ♥25 ♥14")
}

test "a link that two tabs opened at once isn't opened again after an Undo" {
  var browser = LaggingTabs()
  (a, b) = (browser.add(), browser.add())
  for tab in [a, b] {
    tab.visit("{with_a_friend}Ada,Midge,Rita")
    browser.send()
  }

  browser.hear_all()
  b.click("Undo")
  expect not b.is_visible(catching_up)
  expect browser.after_reloading([a, b]) == List.filled(2, "Episode 3 of 10 ♥18 ♥17")
}

test "a link that was overruled asks only if you haven't played on from it" {
  var browser = LaggingTabs()
  (a, b) = (browser.open("{with_a_friend}Ada"), browser.add())
  browser.add_pieces(a, "Midge")
  b.visit("{with_a_friend}Ada,Rita")
  expect b.address() == "/?deal=12"
  has_played_on = each(true, false)
  if has_played_on {
    browser.add_pieces(b, "Edna")
    b.click("Undo")
  }

  browser.hear_all()
  expect b.is_visible(catching_up) and b.address() == "/?deal=12"
  expect b.is_visible(friendly_question) == not has_played_on
  expect recap(b) == ["1. Player 1 added Ada", "2. Player 2 added Midge"]
}

test "a link isn't opened again when its tab catches up with an Undo that came after it" {
  var browser = LaggingTabs()
  b = browser.open("{with_a_friend}Ada,Midge")
  a = browser.open("/?deal=12")
  a.click("Undo")
  wait(4s)
  browser.hear_all()
  expect b.is_visible(catching_up) and not b.is_visible(friendly_question)
  expect recap(b) == ["1. Player 1 added Ada"]
}

test "a link that's opened again, after its tab has caught up, has Hindsight closed" {
  var browser = LaggingTabs()
  (a, b) = (browser.add(), browser.add())
  a.visit("/{four_moves}")
  browser.send()
  b.visit("/{ten_moves}")
  open_hindsight(b)
  expect morals(b).size == 1
  browser.hear(b)
  expect b.is_visible(catching_up) and copied_query(b) == ten_moves and morals(b) == []
}
