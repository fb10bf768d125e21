import test_tabs { BrowserTab, css, open_tab, wait }
import ./playing { drawer, introduce, open_first_cupboard, open_saved, recap, scores, start_game }
import ./samples { lost_game, lost_game_link }

with test_tabs

const go_back = "Or go back to an unfinished game"

test "you can go back to a game that you left, and its rival goes on from there" {
  tab = open_first_cupboard()
  introduce(tab, "Khalid")
  start_game(tab, "Aunt Marge", "9999")
  introduce(tab, "Ada")
  tab.click("Skip")
  wait(each(0s, 1500ms, 5m))  // Aunt Marge may have her hand on a piece.
  tab.click("New game")
  tab.click(go_back)
  expect tab.texts(css("details button")) == ["Cupboard 1 with Kevin, episode 2"]
  tab.click("Cupboard 1 with Kevin, episode 2")
  expect scores(tab) == ["♥18", "♥14"]
  wait(5m)
  if each(true, false) { tab.reload() }
  expect recap(tab) == ["1. You added Khalid", "2. Kevin added Ada"]
}

test "the dialog warns before it replaces an unfinished game" {
  warning = "This will replace your unfinished game in that cupboard."
  tab = open_first_cupboard()
  introduce(tab, "Khalid")
  tab.click("New game")
  expect not tab.is_visible(warning) and not tab.is_visible(go_back)
  tab.type("Cupboard number", "1")
  expect tab.is_visible(warning)
  tab.click("Open the cupboard")
  expect drawer(tab).size == 12
}

test "a number that isn't a cupboard's is answered with those that are" {
  tab = open_first_cupboard()
  start_game(tab, "Kevin", each("0", "-1", "10000"))
  expect tab.is_visible("Choose a number from 1 to 9999.")
}

const finished_warning = "This will replace your finished game in that cupboard."

fn warnings(tab: BrowserTab) -> List<Text> { tab.texts(css("dialog [role=status]")) }

test "the dialog warns before it replaces a finished game, from its own cupboard or another" {
  tab = open_tab("/{lost_game_link(10)}")
  tab.click("Play again")
  tab.type("Cupboard number", "7")
  expect warnings(tab) == [finished_warning]
  tab.type("Cupboard number", "8")
  expect warnings(tab) == []
  tab.click("Cancel")
  tab.reload()
  expect scores(tab) == ["♥41", "♥44"]

  tab.visit("/?deal=12")
  tab.click("New game")
  tab.type("Cupboard number", "7")
  expect warnings(tab) == [finished_warning]
  tab.click("Open the cupboard")
  expect scores(tab) == ["♥14", "♥14"] and tab.address() == "/?deal=7"
}

test "the dialog warns just when a move would be lost, however far the game has got" {
  set_time_limit(120s)
  moves = each(0..=lost_game.size)
  tab = open_saved(7, "", lost_game[..moves].join(" "))
  tab.click("New game")
  tab.type("Cupboard number", "7")
  expect warnings(tab) == match moves {
    0 => []
    10 => [finished_warning]
    else => ["This will replace your unfinished game in that cupboard."]
  }
}
