import test_tabs { css, open_tab, wait }

import ./playing { introduce, open_first_cupboard, start_game }

with test_tabs

test "the cupboard starts with four pieces from each household, and level scores" {
  tab = open_tab("/")
  expect tab.count(css(".name-tag.first")) == 4 and tab.count(css(".name-tag.second")) == 4
  scores = tab.texts(css(".score"))
  expect scores[0] == scores[1]
}

test "you introduce a piece, and the rival answers" {
  tab = open_tab("/")
  name = tab.texts(css(".spare"))[0]
  tab.click(name)
  tab.click("Introduce {name}")
  expect tab.texts(css(".household small")) == ["4 turns left", "5 turns left"]
  wait(2m)
  expect tab.texts(css(".household small")) == ["4 turns left", "4 turns left"]
  expect tab.count(css(".spare")) == 10 and tab.count(css(".name-tag.second")) == 5
}

test "no tag covers another, however many lids or tubs crowd in, even on a phone" {
  set_time_limit(120s)
  tab = open_first_cupboard()
  tab.resize(each(360, 1280), 800)
  start_game(tab, "A friend", "1")
  crowd = each("Ada Edna Ingrid Khalid Midge Otis", "Dot Hugo Jarvis Norma Pearl Tubitha")
  for name in crowd.split(' ') {
    introduce(tab, name)
    tab.click("Skip")
  }

  wait(2s)
  boxes = tab.texts(css(".name-tag")).map(tag => tab.bounding_box(css(".name-tag", text: tag)))
  for at, a in boxes {
    for b in boxes[..at] {
      is_beside = a.x + a.width <= b.x or b.x + b.width <= a.x
      expect is_beside or a.y + a.height <= b.y or b.y + b.height <= a.y
    }
  }

  expect boxes.size == 14 and not tab.overflows_horizontally(css("html"))
}

test "in cupboard 7, Ada's tag points down at Ada, well clear of Pearl's" {
  tab = open_tab("/?deal=7")
  wait(2s)
  pearls = tab.bounding_box(css(".name-tag", text: "Pearl ♥3"))
  adas = tab.bounding_box(css(".name-tag", text: "Ada ♥6"))
  expect adas.y - (pearls.y + pearls.height) > 12.0
  expect adas.overlaps(tab.bounding_box(css(`.resident[aria-label^="Ada"]`)))
}

test "clicking at random breaks nothing" {
  set_time_limit(120s)
  tab = open_first_cupboard()
  introduce(tab, each("Ada", "Jarvis"))
  tab.run_random_steps(60)
}
