// Dream sequences, from What if? to Wake up.
import test_tabs { BrowserTab, css, open_tab, wait }
import ./playing {
  heading, morals, open_friends_game, open_hindsight, open_lost_game, open_saved, recap, scores,
  start_game, status, stored_in,
}

with test_tabs

fn begin_dream(tab: BrowserTab, episode: Int) {
  open_hindsight(tab)
  tab.click("What if? Episode {episode}")
}

fn banner(tab: BrowserTab) -> List<Text> { tab.texts(css(".dream-banner p")) }

// All that has to come through a dream untouched.
fn real_life(tab: BrowserTab) -> List<Text> {
  scores(tab) + tab.texts(css(".name-tag, .finale, .recap")) + stored_in(tab).values()
}

// Skips each episode that's left, and returns the pieces that they added.
fn skip_to_the_end(tab: BrowserTab) -> Text {
  var pieces = List<Text>()
  while tab.is_visible("Skip") {
    expect banner(tab).size == 1
    pieces.push(heading(tab).cut_text(" added ").1 else panic("an episode names its piece"))
    tab.click("Skip")
  }

  pieces.join(" ")
}

test "a dream plays the other ending, and rests on its score" {
  tab = open_lost_game()
  open_hindsight(tab)
  expect not tab.is_visible("What if? Episode 1") and tab.is_visible("What if? Episode 3")
  tab.click("What if? Episode 7")
  expect banner(tab) == ["Dream sequence What if you had added Hugo in episode 7?"]
  expect heading(tab) == "Dream episode 7: You added Hugo"
  expect tab.texts(css(".household small")) == ["1 turn left", "2 turns left"]
  expect tab.count(css(".resident")) == 15 and tab.count(css(".finale")) == 0
  expect skip_to_the_end(tab) == "Hugo Rita Khalid Fern"

  for key in ["n", "s"] { tab.press(key) }
  wait(5m)
  expect scores(tab) == ["♥42", "♥38"] and banner(tab).size == 1
  expect status(tab) == "You win, by 42 hearts to 38. But it was all a dream."
  expect tab.texts(css(".household small")) == ["0 turns left", "0 turns left"]
  expect recap(tab).last() == "10. Aunt Marge added Midge"
}

test "waking or reloading at any moment finds the real ending, with nothing saved" {
  set_time_limit(120s)
  tab = open_lost_game()
  before = real_life(tab)
  open_hindsight(tab)
  for time in [0s, 20s, 10m] {
    tab.click("What if? Episode 7")
    wait(time)
    tab.click("Midge")  // An open profile would hide the credits.
    tab.click("Wake up")
    wait(1m)
    expect real_life(tab) == before and scores(tab) == ["♥41", "♥44"] and banner(tab) == []
    expect tab.texts(css(".hindsight header .tag")) == ["You ♥41", "Aunt Marge ♥44"]
    expect morals(tab) == ["Your last chance to win was episode 9."]
  }

  tab.click("What if? Episode 7")
  wait(20s)
  tab.reload()
  expect real_life(tab) == before and banner(tab) == []
}

test "a dream runs by itself to the end, against each kind of opponent" {
  set_time_limit(120s)
  (number, rival, moves, episode, ending) = each(
    (23, "landlady", "Pearl Dot Norma Ingrid Ada Midge Rita Boris Tubitha Khalid", 1, "♥39 ♥39"),
    (1, "kevin", "Ingrid Hugo Khalid Midge Jarvis Ada Edna Dot Tubitha Norma", 1, "♥46 ♥26"),
    (12, "", "Ada Midge Rita Stew Norma Boris Otis Tubitha Lottie Hugo", 5, "♥40 ♥40"),
  )
  tab = open_saved(number, rival, moves)
  begin_dream(tab, episode)
  wait(10m)
  expect scores(tab).join(" ") == ending and heading(tab) == "The end of the dream"
}

test "in a friend's dream, both add their best pieces" {
  set_time_limit(120s)
  tab = open_friends_game()
  begin_dream(tab, 5)
  expect banner(tab) == ["Dream sequence What if Player 1 had added Khalid in episode 5?"]
  expect skip_to_the_end(tab) == "Khalid Boris Tubitha Edna Hugo Norma"
}

test "a paused dream goes a line at a time, as the same turns do when they're real" {
  set_time_limit(120s)
  dreamed_moves = "Clyde Ingrid Stew Edna Lottie Jarvis Hugo Rita Khalid Fern"
  real = open_saved(7, "marge", dreamed_moves, browser: "another")
  tab = open_lost_game()
  begin_dream(tab, 7)
  tab.click("Pause")
  for episode in 7..=10 {
    real.click("Rewatch episode {episode}")
    real.click("Pause")
    wait(1m)
    while real.is_visible("Next line") {
      expect status(tab) == status(real) and scores(tab) == scores(real)
      expect tab.texts(css(".name-tag, .bubble")) == real.texts(css(".name-tag, .bubble"))
      for it in [tab, real] { it.click("Next line") }
    }
  }

  expect heading(tab) == "The end of the dream"
}

test "a dream in one tab doesn't disturb the game that goes on in another" {
  (tab, other) = (open_lost_game(), open_tab("/?deal=7"))
  begin_dream(tab, 7)
  other.click("Undo")
  saved = stored_in(other)
  wait(10m)
  tab.click("Wake up")
  expect stored_in(tab) == saved
}

test "Undo, a rerun and a new game each end the dream, and are about the real game" {
  set_time_limit(120s)
  tab = open_lost_game()
  begin_dream(tab, 7)
  match each(0..3) {
    0 => {
      tab.click("Undo")
      expect heading(tab) == "Episode 9 of 10"
      expect recap(tab)[6] == "7. You added Norma"
    }
    1 => {
      tab.click("Rewatch episode 7")
      expect heading(tab) == "Episode 7: You added Norma"
    }
    else => start_game(tab, "Kevin", "3")
  }

  expect banner(tab) == []
  wait(5m)
  expect banner(tab) == []
}

test "Hindsight, a dream and Play from here all work by keys, and the focus follows" {
  tab = open_lost_game()
  tab.press_in("Hindsight", "enter")
  wait(1s)
  expect tab.is_focused(css("#hindsight"))
  tab.press_in("What if? Episode 7", "enter")
  expect tab.is_focused("Wake up")
  tab.press("s")
  expect heading(tab) == "Dream episode 8: Aunt Marge added Rita"
  tab.press("enter")
  expect tab.is_focused("What if? Episode 7")
  tab.press_in("Play from here, episode 9", "enter")
  tab.press("escape")
  expect tab.is_focused("Play from here, episode 9") and scores(tab) == ["♥41", "♥44"]
  tab.press("enter")
  tab.press_in("Rewrite the ending", "enter")
  expect heading(tab) == "Episode 9 of 10" and tab.is_focused(css("#drawer"))
}

test "on a phone, Hindsight fits, and a dream brings its scores and its controls into view" {
  set_time_limit(120s)
  tab = open_friends_game()
  tab.resize(each(320, 390), 700)
  open_hindsight(tab)
  expect not tab.overflows_horizontally(css("html, .choices, .choices td"))
  tab.click("What if? Episode 9")
  wait(1s)
  for target in [css(".scoreboard"), "Wake up", "Skip"] {
    box = tab.bounding_box(target)
    expect 0.0 <= box.y and box.y + box.height <= 700.0
  }

  expect not tab.overflows_horizontally(css("html"))
}

test "clicking at random, from Hindsight or a dream, breaks nothing" {
  set_time_limit(120s)
  tab = open_lost_game()
  open_hindsight(tab)
  if each(true, false) { tab.click("What if? Episode 3") }
  tab.run_random_steps(40)
}
