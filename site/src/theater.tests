import test_tabs { css, wait }
import ./playing { drawer, introduce, open_first_cupboard, scores, status }

with test_tabs

test "a lid proposes down its list, and so does the one that it displaces" {
  tab = open_first_cupboard()
  introduce(tab, "Ada")
  for caption in [
    "Enter Ada, a small square yellow lid.",
    "Ada asks Boris, who stays with Rita: 4 hearts to 3.",
    "Ada asks Lottie, who stays with Gus: 4 hearts to 3.",
    "Ada proposes to Fern.",
    "Fern dumps Clyde for Ada: 3 hearts each, but first in the alphabet.",
    "Ada and Fern are a couple.",
    "Clyde asks Boris, who stays with Rita: 4 hearts to 1.",
    "Clyde asks Lottie, who stays with Gus: 4 hearts to 1.",
    "Nobody will have Clyde, and the cupboard settles.",
  ] {
    expect status(tab) == caption
    if caption.starts_with("Fern dumps") {
      expect tab.texts(css(".bubble")) == ["Fern: It's not personal, Clyde. It's alphabetical."]
    }

    tab.click("Next line")
  }

  expect scores(tab) == ["♥17", "♥8"]
  expect tab.texts(css(".name-tag.second")).sorted()
    == ["Clyde ♥0", "Fern ♥3", "Stew ♥4", "Topher ♥1"]
}

test "a new tub takes the best of its admirers, and skipping ends in the same place" {
  tab = open_first_cupboard()
  introduce(tab, "Jarvis")
  tab.click("Next line")
  expect status(tab) == "3 lids want Jarvis, who likes Rita best."
  expect scores(tab) == ["♥14", "♥14"] and tab.count(css(".resident .face.smitten")) == 3
  tab.click("Skip")
  expect scores(tab) == ["♥19", "♥11"] and tab.count(css(".bubble")) == 0
}

test "while an episode is paused, it stays put and nobody can move" {
  tab = open_first_cupboard()
  introduce(tab, "Khalid")
  tab.click("Pause")
  tab.click("Ada")
  wait(5m)
  expect status(tab) == "Enter Khalid, a large square red lid."
  expect drawer(tab).size == 11 and not tab.is_visible("Introduce Ada")
  tab.click("Resume")
  wait(2600ms)
  expect status(tab) == "Khalid proposes to Lottie."
}

test "Fast halves the time for a line, and an episode plays through with Sound on" {
  tab = open_first_cupboard()
  tab.click("Fast")
  tab.click("Sound")
  introduce(tab, "Khalid")
  wait(1300ms)
  expect status(tab) == "Khalid proposes to Lottie."
  wait(5m)
  expect status(tab) == "Your turn. Pick a newcomer from the drawer."
}
