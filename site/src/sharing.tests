import test_tabs { css, open_blank_tab, open_tab, wait }
import ./playing {
  copied_query, copy_button, drawer, heading, households, introduce, morals, open_hindsight,
  open_lost_game, recap, replace_question, scores, start_game, status, stored_in,
}
import ./samples { lost_game, lost_game_link }

with test_tabs

const four_moves = lost_game_link(4)
const ten_moves = lost_game_link(10)
const unreadable = "The link's game couldn't be read."

test "a link is on offer once a piece has been added, and names both households' pieces" {
  tab = open_tab("/")
  start_game(tab, "Aunt Marge", "7")
  expect not tab.is_visible(copy_button)
  introduce(tab, "Clyde")
  expect copied_query(tab) == "?deal=7&with=marge&moves=Clyde"
  expect tab.is_visible("Copied. Whoever opens it gets this very game.")
  wait(2m)
  introduce(tab, "Stew")
  wait(2m)
  tab.click("Lottie")  // She's only being considered.
  expect copied_query(tab) == four_moves
  for _ in 0..2 { tab.click("Undo") }
  expect not tab.is_visible(copy_button)
}

test "a rerun or a dream doesn't change the link" {
  set_time_limit(120s)
  tab = open_lost_game()
  expect copied_query(tab) == ten_moves
  open_hindsight(tab)
  tab.click(each("Rewatch episode 2", "What if? Episode 7"))
  expect tab.is_visible("Skip") and copied_query(tab) == ten_moves
}

data Refusing {}

Refusing is Copier {
  fn write(self, _text: Str) -> Copier.write { :refused }
}

test "a link that can't be copied stays in view, even on a phone" with Copier = Refusing {} {
  tab = open_lost_game()
  tab.resize(320, 700)
  tab.click(copy_button)
  wait(1m)
  expect tab.has_text(css(".toast"), "This browser wouldn't copy it. The link is http")
  expect tab.has_text(css(".toast"), "/{ten_moves}")
  box = tab.bounding_box(css(".toast"))
  expect 0.0 <= box.x and box.x + box.width <= 320.0
  expect not tab.overflows_horizontally(css("html, .toast"))
}

test "a link opens its game as it stood, to play on or to take back" {
  tab = open_tab("/{four_moves}")
  expect heading(tab) == "Episode 5 of 10" and status(tab).starts_with("Your turn.")
  expect scores(tab) == ["♥25", "♥25"] and not tab.is_visible(unreadable)
  expect recap(tab) == [
    "1. You added Clyde",
    "2. Aunt Marge added Ingrid",
    "3. You added Stew",
    "4. Aunt Marge added Edna",
  ]

  introduce(tab, "Lottie")
  wait(2m)
  if each(true, false) { tab.reload() }
  expect recap(tab).last() == "6. Aunt Marge added Jarvis" and scores(tab) == ["♥35", "♥29"]
  expect not tab.is_visible(replace_question)
  for _ in 0..2 { tab.click("Undo") }
  expect heading(tab) == "Episode 3 of 10" and scores(tab) == ["♥19", "♥19"]
}

test "the browser keeps a link's game before any move is made in it" {
  tab = open_tab("/{four_moves}")
  expect tab.address() == "/?deal=7"
  expect copied_query(open_tab("/")) == four_moves
}

test "a finished game's link opens at the closing credits, with Hindsight" {
  set_time_limit(120s)
  tab = open_tab("/{ten_moves}")
  expect tab.is_visible("Aunt Marge keeps the kitchen.") and scores(tab) == ["♥41", "♥44"]
  open_hindsight(tab)
  expect morals(tab) == ["Your last chance to win was episode 9."]
  tab.click("What if? Episode 7")
  expect copied_query(tab) == ten_moves
}

test "if it's a rival's turn in a link, the rival takes it" {
  tab = open_tab("/?deal=2&with=landlady&moves=Boris")
  expect scores(tab) == ["♥15", "♥12"]
  wait(2m)
  expect recap(tab) == ["1. You added Boris", "2. The Landlady added Dot"]
  expect scores(tab) == ["♥15", "♥17"]
}

test "a link is read whatever its capitals, or if its commas were escaped on the way" {
  tab = open_tab("/?deal=12&with=Friend&moves={each("ada,MIDGE,Rita", "Ada%2CMidge%2cRita")}")
  expect heading(tab) == "Episode 4 of 10" and status(tab).starts_with("Player 2,")
  expect scores(tab) == ["♥25", "♥14"]
  expect copied_query(tab) == "?deal=12&with=friend&moves=Ada,Midge,Rita"
}

test "a rival's pieces are taken as listed" {
  tab = open_tab("/?deal=7&with=marge&moves=Clyde,Fern")
  expect heading(tab) == "Episode 3 of 10" and scores(tab) == ["♥23", "♥14"]
  expect recap(tab) == ["1. You added Clyde", "2. Aunt Marge added Fern"]
}

test "a link that can't be read makes none of its moves, and says so" {
  set_time_limit(120s)
  rest = each(
    "with=marge&moves=Clyde,Ingrid,Clyde",
    "with=marge&moves=Clyde,Ada",
    "with=marge&moves=Clyde,Zed",
    "with=nobody&moves=Clyde",
    "with=marge&moves=",
    "moves=Clyde",
    "with=marge&moves={lost_game.join(",")},Khalid",
    "with=marge",
    "moves",
    "with=marge&moves=%E0%A4%A",
  )
  tab = open_tab("/?deal=7&{rest}")
  wait(1m)
  expect heading(tab) == "Episode 1 of 10" and households(tab) == ["You", "Kevin"]
  expect scores(tab) == ["♥14", "♥14"] and tab.is_visible("Ada ♥6") and tab.is_visible(unreadable)
  expect tab.address() == "/?deal=7" and stored_in(tab).is_empty()
}

test "a link that can't be read leaves you in your own game, and says so only once" {
  set_time_limit(120s)
  tab = open_lost_game()
  saved = stored_in(tab)
  tab.visit("/?{each("deal=7&with=kevin", "with=kevin", "deal=10000&with=kevin")}&moves=Zed")
  expect tab.is_visible(unreadable) and copied_query(tab) == ten_moves
  tab.reload()
  expect not tab.is_visible(unreadable) and copied_query(tab) == ten_moves
  expect stored_in(tab) == saved
}

test "a link with good moves can't be read without a cupboard" {
  tab = open_tab("/{four_moves}")
  tab.visit("/?{each("", "deal=0&", "deal=soup&")}with=marge&moves=Clyde")
  expect tab.is_visible(unreadable) and copied_query(tab) == four_moves
}

test "a game that's carried over to a phone is the same, to the last word of its recap" {
  set_time_limit(120s)
  tab = open_tab("/")
  start_game(tab, each("Kevin", "The Landlady", "A friend"), "3900")
  for _ in 0..3 {
    introduce(tab, drawer(tab)[2])
    tab.click("Skip")
    wait(3s)
    if tab.is_visible("Skip") { tab.click("Skip") }
  }

  phone = open_blank_tab(browser: "phone")
  phone.visit("/{copied_query(tab)}")
  game = css(".household, .name-tag, .spare, .prompt p, .recap li")
  expect phone.texts(game) == tab.texts(game) and recap(phone).size >= 3
  phone.click("Rewatch episode 2")
  expect heading(phone).starts_with("Episode 2: ")
}

test "Hindsight reviews a game in which the rival's pieces weren't its own choice" {
  set_time_limit(120s)
  tab = open_tab(
    "/?deal=7&with=marge&moves=Clyde,Fern,Stew,Hugo,Edna,Jarvis,Ingrid,Rita,Norma,Midge"
  )
  open_hindsight(tab)
  expect morals(tab).size == 1 and tab.texts(css(".margin"))[0] == "win by 10"
  tab.click("Play from here, episode 3")
  tab.click("Rewrite the ending")
  expect copied_query(tab) == "?deal=7&with=marge&moves=Clyde,Fern"
}
