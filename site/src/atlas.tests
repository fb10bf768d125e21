import random
import ./deal { deal }
import ./game { Game }

test "a walk through the atlas has the same chains, couples and scores as the real game" {
  number = each(1, 7, 3900)
  var rng = random.new(number)
  start = deal(number)
  atlas = Atlas(start)
  for _ in 0..50 {
    var game = Game(start), at = atlas.locate(start) else panic("it starts there")
    while not game.is_over() {
      spares = game.cupboard.shelves.drawer()
      expect atlas.drawer(at) == spares
      (newcomer, player) = (spares[rng.below(spares.size)], game.player_to_move())
      expect game.play(newcomer)
      expect atlas.chain(at, newcomer) == game.turns.last()?.chain

      at = atlas.after(at, newcomer, player)
      expect atlas.locate(game.cupboard) == at and atlas.shelves(at) == game.cupboard.shelves
      expect Player.all.all(it => atlas.score(at, it) == game.cupboard.shelves.score(it))
    }
  }
}

expect Atlas(deal(1)).locate(deal(2)) is none
