import random
import ./deal { deal }
import ./game { Game, turn_count }

test "an understudy makes its rival's choice on every turn of many games, ties included" {
  (rival, number) = (each(Rival.kevin, Rival.marge, Rival.landlady), each(2, 3900))
  var rng = random.new(number)
  start = deal(number)
  atlas = Atlas(start)
  for _ in 0..10 {
    var game = Game(start)
    while not game.is_over() {
      at = atlas.locate(game.cupboard) else panic("the game started there")
      turns_left = turn_count - game.turns.size
      expect choice_of(rival, atlas, at, game.player_to_move(), turns_left) == rival.choose(game)
      spares = game.cupboard.shelves.drawer()
      expect game.play(spares[rng.below(spares.size)])
    }
  }
}
