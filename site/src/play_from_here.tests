// Hindsight's Play from here, which takes the real game back to a choice.
import test_tabs { BrowserTab, open_tab, wait }
import ./playing {
  catching_up, drawer, heading, introduce, morals, open_friends_game, open_hindsight,
  open_lost_game, recap, saved_games, scores, status, stored_in,
}

with test_tabs

fn agree_to_play_from(tab: BrowserTab, episode: Int) {
  tab.click("Play from here, episode {episode}")
  tab.click("Rewrite the ending")
}

test "Play from here asks first, and then gives you the last chance again" {
  set_time_limit(120s)
  tab = open_lost_game()
  saved = stored_in(tab)
  open_hindsight(tab)
  tab.click("Play from here, episode 9")
  tab.click("Keep this ending")
  expect scores(tab) == ["♥41", "♥44"] and stored_in(tab) == saved
  expect morals(tab) == ["Your last chance to win was episode 9."]

  agree_to_play_from(tab, 9)
  if each(true, false) { tab.reload() }
  wait(1m)
  expect heading(tab) == "Episode 9 of 10" and status(tab).starts_with("Your turn.")
  expect not tab.is_visible("Hindsight") and morals(tab) == []

  introduce(tab, "Khalid")
  wait(5m)
  expect recap(tab).last() == "10. Aunt Marge added Fern"
  expect status(tab) == "You win, by 42 hearts to 41."
  open_hindsight(tab)
  expect morals(tab) == ["Two of your five choices were best."]
}

test "Play from here leaves the game just as enough presses of Undo do" {
  set_time_limit(120s)
  (is_friendly, episode, presses) = each((false, 1, 5), (false, 5, 3), (true, 4, 7))
  tab = if is_friendly { open_friends_game() } else { open_lost_game() }
  finished = stored_in(tab)
  for _ in 0..presses { tab.click("Undo") }
  undone = (saved_games(tab), tab.screen())

  for key in tab.stored_keys(:local) + finished.keys() {
    tab.store(:local, key, finished.get(key), is_heard: false)
  }

  tab.reload()
  open_hindsight(tab)
  agree_to_play_from(tab, episode)
  expect (saved_games(tab), tab.screen()) == undone
}

test "Play from here gives way to another tab, even one that acts while it's asking" {
  (one, other) = (open_lost_game(), open_tab("/?deal=7"))
  open_hindsight(one)
  is_asking = each(true, false)
  if not is_asking { other.click("Undo") }
  one.click("Play from here, episode 3")
  if is_asking { other.click("Undo") }
  one.click("Rewrite the ending")
  expect heading(one) == "Episode 9 of 10" and one.is_visible(catching_up)
  expect not one.is_visible("Hindsight") and morals(one) == []
  other.reload()
  expect heading(other) == "Episode 9 of 10" and drawer(other) == drawer(one)
}

test "a tab that catches up to another ending doesn't keep the old one's Hindsight" {
  (one, other) = (open_lost_game(), open_tab("/?deal=7"))
  open_hindsight(one)
  other.click("Undo")
  introduce(other, "Khalid")
  wait(5m)
  agree_to_play_from(one, 3)
  expect scores(one) == ["♥42", "♥41"] and one.is_visible(catching_up) and morals(one) == []
  open_hindsight(one)
  expect morals(one) == ["Two of your five choices were best."]
}
