import test_tabs { css }
import ./playing { open_first_cupboard }

with test_tabs

test "a piece in the drawer shows its whole ranking, and who would have it" {
  tab = open_first_cupboard()
  tab.click("Ada")
  expect tab.texts(css(".wishes li")) == ["square ♥4", "small ♥2", "yellow ♥1"]
  expect tab.texts(css(".ranking .tag"))
    == ["Boris", "Pearl", "Norma", "Lottie", "Fern", "Dot", "Jarvis", "Tubitha"]
  expect tab.texts(css(".ranking b")) == ["♥6", "♥6", "♥5", "♥5", "♥3", "♥1", "♥1", "♥1"]
  expect tab.texts(css(".ranking small"))[..5]
    == ["prefers Rita", "in the drawer", "in the drawer", "prefers Gus", "would leave Clyde"]
  tab.click("Close the profile")
  expect tab.count(css(".ranking")) == 0
}

test "the rival's pieces have open rankings too, but can't be introduced again" {
  tab = open_first_cupboard()
  topher = "Topher (Kevin), a small round blue lid, with Stew for 1 heart"
  if each(true, false) { tab.click(topher) } else { tab.press_in(topher, "enter") }
  expect tab.texts(css(".ranking li:not(.absent) .tag")) == ["Boris", "Fern", "Stew"]
  expect tab.texts(css(".ranking li:not(.absent) small"))
    == ["prefers Rita", "prefers Clyde", "together"]
  expect not tab.is_visible("Introduce Topher")
}
