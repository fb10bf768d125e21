import random
import ./deal { DealNumber, deal }
import ./pieces { everyone }

type Reviewed { game: Game, choices: List<Choice> }

// The people add the pieces that are named, and any rival answers each.
fn reviewed(number: DealNumber, rival: Rival?, names: Str) -> Reviewed {
  var game = Game(deal(number))
  for name in names.split(' ') {
    piece = everyone.first_where(id => game.cupboard.shelves.name(id) == name)
    expect game.play(piece else panic("nobody has that name"))
    if rival is some(opponent) {
      expect game.play(opponent.choose(game) else panic("it can move"))
    }
  }

  Reviewed { game, choices: review(deal(number), rival, game.moves()) }
}

fn score_of(game: Game) -> Text {
  Player.all.map(player => "{game.cupboard.shelves.score(player)}").join(" to ")
}

fn Reviewed.rows(self) -> List<Text> {
  shelves = @game.cupboard.shelves
  @choices.map(it => {
    played = "{it.episode}: {shelves.name(it.played.piece)} {it.played.margin}"
    if it.best == it.played {
      played
    } else {
      "{played}, {shelves.name(it.best.piece)} {it.best.margin}"
    }
  })
}

fn Reviewed.dream(self, episode: Int) -> Text {
  ending = @choices.first_where(it => it.episode == episode)?.ending else panic("it has no row")
  names = ending.turns[episode - 1..].map(turn => "{turn.after.name(turn.newcomer)}")
  "{names.join(" ")}, {score_of(ending)}"
}

fn Reviewed.moral(self, player: Player) -> Moral { moral_for(player, @game.leader(), @choices) }

test "a game against Aunt Marge slips away a little at a time" {
  it = reviewed(7, :marge, "Clyde Stew Lottie Norma Hugo")
  expect score_of(it.game) == "41 to 44" and it.moral(:first) == :could_have_won(9)
  expect it.rows() == [
    "1: Clyde 10",
    "3: Stew 6, Edna 10",
    "5: Lottie 4, Jarvis 6",
    "7: Norma 1, Hugo 4",
    "9: Hugo -3, Khalid 1",
  ]
  expect it.dream(7) == "Hugo Rita Khalid Fern, 42 to 38"
}

test "the same game is won by taking the last chance" {
  it = reviewed(7, :marge, "Clyde Stew Lottie Norma Khalid")
  expect score_of(it.game) == "42 to 41" and it.moral(:first) == :won(2)
}

test "some games against the Landlady can't be saved, and a tie goes to the earlier name" {
  it = reviewed(2, :landlady, "Boris Pearl Clyde Rita Ingrid")
  expect score_of(it.game) == "32 to 47" and it.moral(:first) == :could_only_lose
  expect it.rows()[0] == "1: Boris -8, Jarvis -6" and it.rows()[3] == "7: Rita -14"
}

test "a loser may only have had a draw, and a played piece that ties for best is the best" {
  it = reviewed(23, :landlady, "Pearl Norma Ada Rita Tubitha")
  expect score_of(it.game) == "36 to 44" and it.moral(:first) == :could_have_drawn(1)
  expect it.rows()
    == ["1: Pearl -8, Khalid 0", "3: Norma -8", "5: Ada -8", "7: Rita -8", "9: Tubitha -8"]
  expect it.dream(1).ends_with(", 39 to 39")
}

test "a winner could have beaten Kevin by more" {
  it = reviewed(1, :kevin, "Ingrid Khalid Jarvis Edna Tubitha")
  expect score_of(it.game) == "43 to 38" and it.moral(:first) == :won(1)
  expect it.rows()[0] == "1: Ingrid 19, Hugo 20" and it.rows()[3] == "7: Edna 11"
  expect it.dream(1) == "Hugo Tubitha Khalid Pearl Ingrid Norma Jarvis Dot Midge Edna, 46 to 26"
}

test "two friends each have five rows, with margins of their own" {
  it = reviewed(12, none, "Ada Midge Rita Stew Norma Boris Otis Tubitha Lottie Hugo")
  expect score_of(it.game) == "30 to 41" and it.rows().size == 10
  expect it.rows()[..6]
    == ["1: Ada 0", "2: Midge 0", "3: Rita 0", "4: Stew 0", "5: Norma -6, Khalid 0", "6: Boris 6"]
  expect it.moral(:first) == :could_have_drawn(5) and it.moral(:second) == :won(5)
  expect it.dream(5) == "Khalid Boris Tubitha Edna Hugo Norma, 40 to 40"
}

test "after a draw, only a chance to win counts" {
  it = reviewed(12, none, "Ada Midge Rita Stew Khalid Boris Tubitha Edna Hugo Norma")
  expect score_of(it.game) == "40 to 40"
  expect it.moral(:first) == :could_only_draw and it.moral(:second) == :could_only_draw
}

test "in random games, each ending has its margin, and nobody did better than was possible" {
  set_time_limit(120s)
  rival: Rival? = each(none, some(Rival.kevin), some(Rival.marge), some(Rival.landlady))
  number = each(5, 9999)
  var rng = random.new(number), game = Game(deal(number))
  while not game.is_over() {
    spares = game.cupboard.shelves.drawer()
    answer = if game.player_to_move() == :second { rival?.choose(game) } else { none }
    expect game.play(answer else spares[rng.below(spares.size)])
  }

  choices = review(deal(number), rival, game.moves())
  for at, choice in choices {
    (shelves, before) = (choice.ending.cupboard.shelves, game.moves()[..choice.episode - 1])
    expect shelves.score(choice.player) - shelves.score(choice.player.other()) == choice.best.margin
    expect choice.ending.is_over() and choice.played.margin <= choice.best.margin
    expect choice.ending.moves()[..choice.episode] == before + [choice.best.piece]

    // What a piece is worth is just what the next choice can make of it.
    next = choices.get(at + 1) else continue
    expect choice.played.margin == if rival is none { -next.best.margin } else { next.best.margin }
  }
}
