import test_tabs { BrowserTab, css, open_tab, wait }
import ./playing { open_first_cupboard, open_saved }
import ./samples { turn_with }

expect confession(turn_with(4).after, 4).words == "It's always been Bob."
expect confession(turn_with(4).after, 2).words == "Dan doesn't know I exist."

test "a piece confides its favorite in the drawer" with test_tabs {
  tab = open_first_cupboard()
  expect tab.texts(css(".bubble")) == ["Rita: Boris is fine. But if Jarvis ever turned up…"]
  tab.click(css(".name-tag", text: "Stew ♥4"))
  expect tab.texts(css(".bubble")) == ["Stew: For Topher's sake, keep Edna in that drawer."]
  tab.click("Edna")
  expect tab.count(css(".bubble")) == 0
}

fn expect_no_tag_covered(tab: BrowserTab) {
  wait(1s)  // The bubble slides in.
  bubble = tab.bounding_box(css(".bubble"))
  expect not tab.bounding_boxes(css(".name-tag")).any(tag => tag.overlaps(bubble))
  expect bubble.x >= 0.0 and not tab.overflows_horizontally(css("html"))
}

test "the opening gossip covers no tag" with test_tabs {
  set_time_limit(120s)
  tab = open_tab("/")
  tab.resize(each(390, 1280), 800)
  for number in [7, 1, 12, 23] {
    tab.visit("/?deal={number}")
    expect_no_tag_covered(tab)
  }
}

test "nobody's gossip covers a tag, however many lids or tubs crowd in" with test_tabs {
  set_time_limit(120s)
  crowd = each("Ada Edna Ingrid Khalid Midge Otis", "Dot Hugo Jarvis Norma Pearl Tubitha Ada Edna")
  tab = open_saved(1, "", crowd)
  tab.set_reduced_motion(true)
  tab.resize(each(320, 1280), 800)
  for tag in tab.texts(css(".name-tag")) {
    tab.click(css(".name-tag", text: tag))
    expect_no_tag_covered(tab)
  }
}
