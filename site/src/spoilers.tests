import random
import test_tabs { BrowserTab, css, open_tab, wait }
import ./deal { deal }
import ./game { Game }
import ./staging { actors }
import ./playing { drawer, introduce, open_first_cupboard, scores, start_game, status }

with test_tabs

test "a spoiler gives the end of the chain, and changes nothing" {
  tab = open_first_cupboard()
  tab.click("Jarvis")
  expect status(tab) == "2 breakups, and Stew is left single. You +5, Kevin −3."
  expect tab.texts(css(".name-tag")).filter(it => it.contains("→")).sorted()
    == ["Boris ♥4→1", "Jarvis ♥0→5", "Rita ♥2→5", "Stew ♥4→0", "Topher ♥1→2"]
  expect tab.count(css(".arrow")) == 2 and scores(tab) == ["♥14", "♥14"]
  tab.click("Close the profile")
  expect tab.count(css(".arrow")) == 0 and tab.count(css(".resident")) == 8
}

test "an arrow goes from the lid that would move to the tub that would take it" {
  tab = open_first_cupboard()
  tab.click("Ada")
  path = tab.attribute(css(".arrow"), "d") else ""
  numbers = path.replace("M", "").replace("Q", "").split(' ').list().filter_map(it => it.to_float())
  [start_x, start_y, _, _, end_x, end_y] = numbers else panic("that isn't a curve")

  // Ada is alone on the top shelf, and Fern is the left of two on the bottom one.
  expect (start_x - 420.0).hypot(start_y - 113.0) < 40.0
  expect (end_x - 300.0).hypot(end_y - 460.0) < 40.0
}

test "with spoilers off, nothing is given away, even after a reload" {
  tab = open_first_cupboard()
  tab.click("Spoilers")
  tab.reload()
  tab.click("Jarvis")
  expect status(tab) == "Will Jarvis find love? The lists have all the clues."
  expect tab.count(css(".arrow")) == 0 and not tab.has_text(css(".cupboard"), "→")
}

fn expect_clear_numbers(tab: BrowserTab) {
  wait(1s)  // The pieces slide to their places.
  numbers = tab.bounding_boxes(css(".arrows circle"))
  tags = tab.bounding_boxes(css(".name-tag rect"))
  for at, number in numbers {
    expect not (tags + numbers[..at]).any(other => other.overlaps(number))
  }
}

test "the number on an arrow isn't hidden behind a name tag" {
  tab = open_tab("/?deal=12")
  tab.resize(390, 800)
  tab.click("Lottie")
  expect tab.texts(css(".arrows text")) == ["1", "2", "3"]
  expect_clear_numbers(tab)
}

test "all through a game, each arrow's number is clear of the tags and the other numbers" {
  set_time_limit(120s)
  width = each(360, 1280)
  var rng = random.new(width)
  tab = open_first_cupboard()
  tab.resize(width, 800)
  tab.set_reduced_motion(true)
  start_game(tab, "A friend", "{1 + rng.below(9999)}")
  for _ in 0..10 {
    names = rng.sample(drawer(tab), 3)
    for name in names {
      tab.click(name)
      if tab.count(css(".arrow")) > 0 { expect_clear_numbers(tab) }
    }

    introduce(tab, names[0])
    tab.click("Skip")
  }
}

fn expect_room_for_the_numbers(game: Game, turn: Turn, layout: Layout) {
  shelves = turn.on_arrival()
  placed = actors(shelves, game.moves() + [turn.newcomer], layout)
  var taken = placed.map(actor => tag_of(actor, shelves, turn.after.hearts_of(actor.id)).patch())
  for route in routes(turn, placed, layout) {
    expect layout.fits(route.badge) and not taken.any(other => other.crowds(route.badge))
    taken.push(route.badge)

    (x, y) = (route.badge.center.x, route.badge.center.y)
    along = List.filled_by(101, percent => route.curve.point_at(F64(percent) / 100.0))
    expect along.any(point => (point.x - x).hypot(point.y - y) < 31.0)
  }
}

test "in every spoiler of many games, each number finds room on its arrow or close by" {
  for number in 1..=100 {
    var game = Game(deal(number)), rng = random.new(number)
    while not game.is_over() {
      spares = game.cupboard.shelves.drawer()
      for turn in spares.filter_map(id => game.foresee(id)) {
        for layout in Layout.all { expect_room_for_the_numbers(game, turn, layout) }
      }

      expect game.play(spares[rng.below(spares.size)])
    }
  }
}
