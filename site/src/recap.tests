import test_tabs { css, wait }
import ./playing { drawer, introduce, open_first_cupboard, recap, scores, status }

with test_tabs

test "an episode is summed up once it has aired, and not before" {
  tab = open_first_cupboard()
  introduce(tab, "Jarvis")
  expect tab.count(css(".recap li")) == 0
  tab.click("Skip")
  expect recap(tab) == ["1. You added Jarvis"]
  expect tab.texts(css(".recap .tag")) == ["You +5", "Kevin −3"]
  expect tab.texts(css(".recap p"))
    == ["Jarvis takes Rita from Boris. Boris takes Topher from Stew. Stew is left single."]
}

test "a rerun shows the past, and the rival that it interrupts still moves just once" {
  tab = open_first_cupboard()
  introduce(tab, "Jarvis")
  tab.click("Skip")
  wait(500ms)
  tab.click("Rewatch episode 1")
  expect status(tab) == "Enter Jarvis, a large round yellow tub." and scores(tab) == ["♥14", "♥14"]
  expect tab.count(css(".recap li")) == 1
  wait(5m)
  expect drawer(tab).size == 10 and recap(tab) is ["1. You added Jarvis", _]
}
