import random
import ./deal { deal }

fn after(take game: Game, newcomer: Id) -> Game {
  expect game.play(newcomer)
  game
}

// What a margin means, played out on real games against the real rival, with nothing remembered.
fn best_margin(game: Game, rival: Rival?, me: Player) -> Int {
  shelves = game.cupboard.shelves
  if game.is_over() { return shelves.score(me) - shelves.score(me.other()) }
  if game.player_to_move() != me and rival is some(opponent) {
    return best_margin(after(game, opponent.choose(game) else panic("it can move")), rival, me)
  }

  margins = shelves.drawer().map(id => best_margin(after(game, id), rival, me)).sorted()
  margins[if game.player_to_move() == me { margins.size - 1 } else { 0 }]
}

test "each piece's margin is what playing out every ending gives, late in many games" {
  set_time_limit(120s)
  rival: Rival? = each(none, some(Rival.kevin), some(Rival.marge), some(Rival.landlady))
  for number in [4, 77, 3900] {
    var rng = random.new(number), game = Game(deal(number))
    var solver = Solver(game.cupboard, rival)
    while not game.is_over() {
      (me, spares) = (game.player_to_move(), game.cupboard.shelves.drawer())
      if game.turns.size >= 4 and (me == :first or rival is none) {
        for id in spares {
          expect solver.margin(game, id) == best_margin(after(game, id), rival, me)
        }
      }

      game = after(game, spares[rng.below(spares.size)])
    }
  }
}
