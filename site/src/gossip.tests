import test_tabs { css }
import ./playing { open_first_cupboard }
import ./samples { turn_with }

expect confession(turn_with(4).after, 4).words == "It's always been Bob."
expect confession(turn_with(4).after, 2).words == "Dan doesn't know I exist."

test "a piece confides its favorite in the drawer" with test_tabs {
  tab = open_first_cupboard()
  expect tab.texts(css(".bubble")) == ["Rita: Boris is fine. But if Jarvis ever turned up…"]
  tab.click(css(".name-tag", text: "Stew ♥4"))
  expect tab.texts(css(".bubble")) == ["Stew: For Topher's sake, keep Edna in that drawer."]
  tab.click("Edna")
  expect tab.count(css(".bubble")) == 0
}
