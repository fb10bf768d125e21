import ./samples { two_couples }

test "the players alternate, and a game ends after ten turns" {
  game = replay(two_couples(), [4, 5, 6, 7, 8, 9, 10, 11, 12, 13, 14])
  expect game.is_over() and game.moves() == [4, 5, 6, 7, 8, 9, 10, 11, 12, 13]
  expect game.cupboard.shelves.owners[12] == :first and game.cupboard.shelves.owners[13] == :second
  expect game.foresee(14) is none
}

test "a replay stops at a piece that's already in the cupboard" {
  expect replay(two_couples(), [4, 4, 5]).moves() == [4]
}

test "a turn goes as it was foreseen" {
  var game = replay(two_couples(), [6])
  turn = game.foresee(5) else panic("Fay is in the drawer")
  expect turn.breakups() == 1 and turn.gain(:first) == 2 - 1 and turn.gain(:second) == 3
  expect game.play(5)
  expect game.turns.last() == turn and game.leader() == :first
}
