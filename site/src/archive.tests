fn saved(deal_number: DealNumber, moves: Int) -> SavedGame {
  SavedGame { deal_number, rival: none, moves: List.filled_by(moves, at => Id(at)) }
}

test "the unfinished games are those with a move made and a move left, latest first" {
  var archive = Archive(saved(1, 3))
  for game in [saved(2, 0), saved(3, 9), saved(4, 10), saved(5, 1), saved(1, 4)] {
    _ = archive.keep(game, archive.find(game.deal_number))
  }

  expect archive.unfinished() == [saved(1, 4), saved(5, 1), saved(3, 9)]
}
