import ./deal { deal }
import ./game { replay }
import ./samples { two_couples }

test "a newcomer is judged by the end of its chain, and not by its first breakup" {
  // Eve takes Bob from Ann, which leaves the first player 10. Then Ann takes Dan, which makes 15.
  var cupboard = two_couples()
  _ = cupboard.introduce(4, :second)
  expect Rival.kevin.outlook(cupboard, :second, :first, 0) == -15
  expect Rival.marge.outlook(cupboard, :second, :first, 0) == 6 - 15
}

test "of two equally good newcomers, it takes the greater homewrecker" {
  best = best_of([
    Appraisal { newcomer: 0, value: 3, breakups: 1 },
    Appraisal { newcomer: 1, value: 3, breakups: 2 },
    Appraisal { newcomer: 2, value: 2, breakups: 5 },
  ])
  expect best?.newcomer == 1
}

fn after(take game: Game, newcomer: Id) -> Game {
  expect game.play(newcomer)
  game
}

fn lead_of_second(game: Game) -> Int {
  game.cupboard.shelves.score(:second) - game.cupboard.shelves.score(:first)
}

// The lead that the second player can be sure of, by playing out every line for so many turns.
fn sure_lead(game: Game, turns: Int) -> Int {
  if turns == 0 or game.is_over() { return lead_of_second(game) }
  leads = sure_leads(game, turns).sorted()
  leads[if game.player_to_move() == :first { 0 } else { leads.size - 1 }]
}

// The same for each piece in the drawer, which takes the first of those turns.
fn sure_leads(game: Game, turns: Int) -> List<Int> {
  game.cupboard.shelves.drawer().map(id => sure_lead(after(game, id), turns - 1))
}

fn final_lead_of_second(game: Game) -> Int { sure_lead(game, 10) }

fn game_after(turns: Int) -> Game {
  cupboard = deal(each(1, 2, 3))
  replay(cupboard, cupboard.shelves.drawer()[..turns])
}

test "Kevin leaves you with as few hearts as he can" {
  game = game_after(3)
  choice = Rival.kevin.choose(game) else panic("it's his turn")
  left = game.cupboard.shelves.drawer().map(id => after(game, id).cupboard.shelves.score(:first))
  expect after(game, choice).cupboard.shelves.score(:first) == left.min()
}

fn your_couples_split(game: Game, newcomer: Id) -> Int {
  (shelves, next) = (game.cupboard.shelves, after(game, newcomer))
  shelves.residents(:lid).count(lid => {
    tub = shelves.partners[lid] else return false
    next.cupboard.shelves.partners[lid] != tub
      and [lid, tub].any(id => shelves.owners[id] == :first)
  })
}

test "Aunt Marge expects your best reply, and counts the couples of yours that she'd split" {
  game = game_after(1)
  for appraisal in Rival.marge.appraise_drawer(game) {
    next = after(game, appraisal.newcomer)
    leads = next.cupboard.shelves.drawer().map(id => lead_of_second(after(next, id)))
    expect appraisal.value == leads.min()
    expect appraisal.breakups == your_couples_split(game, appraisal.newcomer)
  }
}

test "the Landlady looks four turns ahead, and not three or five" {
  game = game_after(5)
  values = Rival.landlady.appraise_drawer(game).map(it => it.value)
  expect values == sure_leads(game, 4)
  expect values != sure_leads(game, 3) and values != sure_leads(game, 5)
  choice = Rival.landlady.choose(game) else panic("it's her turn")
  expect sure_lead(after(game, choice), 3) == sure_lead(game, 4)
}

test "the Landlady plays the ending perfectly, and doesn't look past it" {
  game = game_after(each(7, 9))
  choice = Rival.landlady.choose(game) else panic("it's her turn")
  expect final_lead_of_second(after(game, choice)) == final_lead_of_second(game)
}

test "there's nothing to choose once the game is over" {
  expect Rival.kevin.choose(game_after(10)) is none
}

test "a couple that forms and parts within one chain isn't counted as one of yours" {
  // Dot and Norma would leave you the same hearts. Dot splits one of your couples, and Norma two.
  (dot, norma) = (3, 13)
  game = replay(deal(3900), [0, 9, 1])
  tied = Rival.kevin.appraise_drawer(game).filter(it => it.newcomer == dot or it.newcomer == norma)
  expect tied[0].value == tied[1].value and tied.map(it => it.breakups) == [1, 2]
  expect Rival.kevin.choose(game) == norma
}

test "the count of your couples is right on every turn of many games" {
  for number in 1..=100 {
    var game = Game(deal(number))
    while not game.is_over() {
      expect game.play(game.cupboard.shelves.drawer()[0])
      for appraisal in Rival.kevin.appraise_drawer(game) {
        expect appraisal.breakups == your_couples_split(game, appraisal.newcomer)
      }

      expect game.play(Rival.kevin.choose(game) else panic("it's his turn"))
    }
  }
}

test "no piece that's as good as a rival's choice would split more of your couples" {
  rival = each(Rival.kevin, Rival.marge, Rival.landlady)
  for number in 1..=30 {
    cupboard = deal(number)
    game = replay(cupboard, cupboard.shelves.drawer()[..1 + 2 * (number % 5)])
    choice = rival.choose(game) else panic("it's the rival's turn")
    appraisals = rival.appraise_drawer(game)
    best = appraisals.map(it => it.value).max()
    for equal in appraisals.filter(it => it.value == best) {
      expect your_couples_split(game, equal.newcomer) <= your_couples_split(game, choice)
    }
  }
}
