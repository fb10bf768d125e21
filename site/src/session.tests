import test_tabs { BrowserTab, css, open_tab, wait }
import ./narration { forecast, signed, synopsis }
import ./pieces { everyone }
import ./playing { drawer, households, introduce, open_first_cupboard, scores, start_game, status }
import ./shelves { Shelves }

with test_tabs

// No claim says what a view draws, so these compare the page with the proved rules.
fn expect_on_stage(tab: BrowserTab, expected: Shelves) {
  expect scores(tab) == Player.all.map(player => "♥{expected.score(player)}")
  for player in Player.all {
    household = everyone.filter(id => expected.owners[id] == player)
    expect tab.texts(css(".name-tag.{player.name}")).sorted()
      == household.map(id => "{expected.name(id)} ♥{expected.hearts_of(id)}")
  }
}

fn expect_on_page(tab: BrowserTab, model: Game) {
  expect_on_stage(tab, model.cupboard.shelves)
  expect tab.texts(css(".recap p")).reversed() == model.turns.map(turn => synopsis(turn).join(" "))
}

test "Undo goes back to your last choice, whatever it interrupts" {
  tab = open_first_cupboard()
  expect tab.is_disabled("Undo")
  introduce(tab, "Khalid")
  if each(true, false) { tab.click("Skip") }
  wait(each(1s, 3s, 5m))
  tab.click("Undo")
  wait(5m)
  expect scores(tab) == ["♥14", "♥14"] and drawer(tab).size == 12
  tab.reload()
  expect drawer(tab).size == 12
}

test "two people take turns, and Undo takes back just one" {
  tab = open_tab("/")
  start_game(tab, "A friend", "1")
  introduce(tab, "Khalid")
  wait(5m)
  expect status(tab) == "Player 2, pick a newcomer from the drawer."
  introduce(tab, "Ada")
  tab.click("Skip")
  expect scores(tab) == ["♥18", "♥11"]
  tab.click("Undo")
  expect scores(tab) == ["♥18", "♥14"]
}

test "a new game cuts off the old one's episode or rival, and outlasts a reload" {
  tab = open_first_cupboard()
  introduce(tab, "Khalid")
  if each(true, false) { tab.click("Skip") }
  start_game(tab, "Aunt Marge", "2")
  wait(5m)
  fresh = drawer(tab)
  expect fresh.size == 12
  tab.reload()
  expect drawer(tab) == fresh and households(tab) == ["You", "Aunt Marge"]
}

test "a bad cupboard number starts nothing, and Cancel keeps the game" {
  tab = open_first_cupboard()
  introduce(tab, "Khalid")
  wait(5m)
  start_game(tab, "The Landlady", each("", "0", "10000", "soup"))
  tab.click("Cancel")
  expect drawer(tab).size == 10 and households(tab) == ["You", "Kevin"]
}

test "spoilers, the rival's moves, reruns, a reload and Undo all keep to the rules" {
  set_time_limit(120s)
  opponent = each(Rival.kevin, Rival.marge, Rival.landlady)
  tab = open_first_cupboard()
  start_game(tab, opponent.title, "3900")
  var model = Game(deal(3900)), history = List<Game>()
  for _ in 0..3 {
    history.push(model)
    turn = model.foresee(model.cupboard.shelves.drawer()[2]) else panic("it's in the drawer")
    name = turn.after.name(turn.newcomer)
    tab.click(name)
    (yours, theirs) = (signed(turn.gain(:first)), signed(turn.gain(:second)))
    expect status(tab) == "{forecast(turn)} You {yours}, {opponent.title} {theirs}."
    tab.click("Introduce {name}")
    tab.click("Skip")
    expect model.play(turn.newcomer)
    expect_on_page(tab, model)

    wait(2500ms)
    tab.click("Skip")
    expect model.play(opponent.choose(model) else panic("it's the rival's turn"))
    expect_on_page(tab, model)
  }

  for at, turn in model.turns {
    tab.click("Rewatch episode {at + 1}")
    expect_on_stage(tab, turn.on_arrival())
    tab.click("Skip")
  }

  expect_on_page(tab, model)
  tab.reload()
  expect_on_page(tab, model)
  for earlier in reverse history {
    tab.click("Undo")
    expect_on_page(tab, earlier)
  }
}
