fn saved(deal_number: DealNumber, moves: Int) -> SavedGame {
  SavedGame { deal_number, rival: none, moves: List.filled_by(moves, at => Id(at)) }
}

test "the unfinished games are those with a move made and a move left, latest first" {
  var archive = Archive([])
  for game in [saved(1, 3), saved(2, 0), saved(3, 9), saved(4, 10), saved(5, 1), saved(1, 4)] {
    _ = archive.keep(game, archive.find(game.deal_number), 0)
  }

  expect archive.unfinished() == [saved(1, 4), saved(5, 1), saved(3, 9)]
}

test "a change stands, and is the latest, even if the clock has been put back" {
  var archive = Archive([]), saves = List<Save>()
  for (game, now) in [(saved(1, 1), 9000), (saved(2, 1), 8000), (saved(1, 2), 7000)] {
    saves.push(archive.keep(game, archive.find(game.deal_number), now) else panic("it was seen"))
  }

  expect Archive(saves).latest() == saved(1, 2)
  expect Archive(saves.reversed()).latest() == saved(1, 2)
}
