import test_tabs { BrowserTab, css, wait }
import ./playing {
  introduce, morals, open_friends_game, open_hindsight, open_lost_game, open_saved, rows,
  start_game,
}

with test_tabs

const thinking = "Thinking of all that might have been…"

fn last_chances(tab: BrowserTab) -> List<Text> { tab.texts(css("tr:has(.last-chance) .tag")) }

test "Hindsight thinks, and then shows where a game against Aunt Marge slipped away" {
  tab = open_lost_game()
  tab.click("Hindsight")
  expect morals(tab) == [thinking] and rows(tab) == []
  wait(1s)
  expect morals(tab) == ["Your last chance to win was episode 9."] and last_chances(tab) == ["9"]
  expect rows(tab) == [
    "1 | Clyde, win by 10 | ♥ None better!",
    "3 | Stew, win by 6 | Edna, win by 10",
    "5 | Lottie, win by 4 | Jarvis, win by 6",
    "7 | Norma, win by 1 | Hugo, win by 4",
    "9 | Hugo, lose by 3 | Khalid, win by 1",
  ]
  expect tab.has_text(css(".supposing"), "Aunt Marge answers just as in a real game.")
  tab.click("Close Hindsight")
  expect rows(tab) == [] and tab.is_focused("Hindsight")
}

test "a loser who never had a chance is told so" {
  set_time_limit(120s)
  tab = open_saved(2, "landlady", "Boris Dot Pearl Midge Clyde Ada Rita Jarvis Ingrid Fern")
  open_hindsight(tab)
  expect morals(tab) == ["You never had a chance to win or draw."] and last_chances(tab) == []
  expect rows(tab)[0] == "1 | Boris, lose by 8 | Jarvis, lose by 6"
  expect rows(tab)[3] == "7 | Rita, lose by 14 | ♥ None better!"
}

test "a loser who could only have drawn is told when" {
  set_time_limit(120s)
  tab = open_saved(23, "landlady", "Pearl Dot Norma Ingrid Ada Midge Rita Boris Tubitha Khalid")
  open_hindsight(tab)
  expect morals(tab) == ["No win was in reach. Your last chance to draw was episode 1."]
  expect last_chances(tab) == ["1"] and rows(tab)[0] == "1 | Pearl, lose by 8 | Khalid, draw"
  expect rows(tab)[1..].all(row => row.ends_with("lose by 8 | ♥ None better!"))
}

test "a winner is told how many choices were best" {
  tab = open_saved(1, "kevin", "Ingrid Hugo Khalid Midge Jarvis Ada Edna Dot Tubitha Norma")
  open_hindsight(tab)
  expect morals(tab) == ["One of your five choices was best."] and last_chances(tab) == []
  expect rows(tab)[0] == "1 | Ingrid, win by 19 | Hugo, win by 20"
  expect rows(tab)[3] == "7 | Edna, win by 11 | ♥ None better!"
}

test "two friends have ten rows, and each is told their own story" {
  set_time_limit(120s)
  tab = open_friends_game()
  open_hindsight(tab)
  expect morals(tab) == [
    "No win was in reach. Player 1's last chance to draw was episode 5.",
    "All five of Player 2's choices were best.",
  ]
  expect rows(tab).size == 10 and rows(tab)[..4].all(row => row.ends_with("draw | ♥ None better!"))
  expect rows(tab)[4..6]
    == ["5 | Norma, lose by 6 | Khalid, draw", "6 | Boris, win by 6 | ♥ None better!"]
  expect last_chances(tab) == ["5"] and tab.has_text(css(".supposing"), "both play perfectly")
}

test "friends who drew perfectly never had a chance to win" {
  set_time_limit(120s)
  tab = open_saved(12, "", "Ada Midge Rita Stew Khalid Boris Tubitha Edna Hugo Norma")
  open_hindsight(tab)
  expect morals(tab)
    == ["Player 1 never had a chance to win.", "Player 2 never had a chance to win."]
}

test "an unfinished game has no Hindsight, and one game's answer is never shown for another" {
  set_time_limit(120s)
  tab = open_friends_game()
  tab.click("Hindsight")
  if each(true, false) { wait(1s) }
  tab.click("Undo")
  wait(1s)
  expect not tab.is_visible("Hindsight") and morals(tab) == []

  introduce(tab, "Edna")
  expect not tab.is_visible("Hindsight")  // The last episode is still playing.
  tab.click("Skip")
  expect morals(tab) == []
  tab.click("Hindsight")
  expect morals(tab) == [thinking] and rows(tab) == []
  wait(1s)
  expect rows(tab)[9].starts_with("10 | Edna")

  start_game(tab, "Kevin", "12")
  expect not tab.is_visible("Hindsight") and morals(tab) == []
}

test "the cupboard with the largest atlas of all 9,999 gets its answer too" {
  set_time_limit(120s)
  (rival, count) = each(("landlady", 5), ("", 10))
  tab = open_saved(5313, rival, "Ada Clyde Dot Edna Jarvis Khalid Lottie Midge Norma Rita")
  open_hindsight(tab)
  expect rows(tab).size == count
}
