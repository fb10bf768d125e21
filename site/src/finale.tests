import test_tabs { BrowserTab, css, open_tab, wait }
import ./playing { drawer, introduce, open_first_cupboard, open_saved, scores, start_game, status }
import ./samples { lost_game_link }

with test_tabs

fn hearts_on(tab: BrowserTab, tags: Str) -> Int {
  tab.texts(css(tags)).sum(tag => tag.cut_text("♥").1?.to_int() else panic("a tag has hearts"))
}

test "a whole game ends with the scores that its tags add up to" {
  set_time_limit(120s)
  tab = open_first_cupboard()
  rival = each("Kevin", "Aunt Marge", "The Landlady")
  start_game(tab, rival, "1")
  for _ in 0..5 {
    expect tab.count(css(".finale")) == 0
    introduce(tab, drawer(tab)[0])
    wait(5m)
  }

  (yours, theirs) = (hearts_on(tab, ".name-tag.first"), hearts_on(tab, ".name-tag.second"))
  expect scores(tab) == ["♥{yours}", "♥{theirs}"] and theirs > yours
  expect status(tab) == "{rival} wins, by {theirs} hearts to {yours}."
  expect tab.is_visible("{rival} keeps the kitchen.") and tab.count(css(".recap li")) == 10
  tab.click("Copy a link to this cupboard")
  expect tab.copied() is some(link) and link.ends_with("/?deal=1")

  leftover = drawer(tab)[0]
  tab.click(leftover)
  expect not tab.is_visible("Introduce {leftover}")
  tab.click("Play again")
  tab.click("Open the cupboard")
  expect drawer(tab).size == 12
}

test "even the Landlady can be beaten" {
  tab = open_first_cupboard()
  start_game(tab, "The Landlady", "1")
  for name in ["Ingrid", "Jarvis", "Midge", "Hugo", "Dot"] {
    introduce(tab, name)
    tab.click("Skip")
    wait(2s)
    tab.click("Skip")
  }

  expect status(tab) == "You win, by 43 hearts to 40." and tab.is_visible("You keep the kitchen!")
}

test "level scores are a draw" {
  tab = open_saved(7, "", "Clyde Ingrid Lottie Stew Edna Jarvis Khalid Hugo Fern Midge")
  expect hearts_on(tab, ".name-tag.first") == 42 and hearts_on(tab, ".name-tag.second") == 42
  expect status(tab) == "It's a draw, at 42 hearts each." and tab.is_visible("Joint custody!")
}

test "the credits give out three awards" {
  tab = open_tab("/{lost_game_link(10)}")
  expect tab.texts(css(".finale li b")) == ["Tightest seal", "Homewrecker", "Most left over"]
  expect tab.texts(css(".finale li p")) == [
    "Ada and Tubitha, with 12 hearts",
    "Hugo, who set off 3 breakups",
    "Dot, who was dumped 3 times",
  ]
}
