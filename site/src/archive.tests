fn saved(deal_number: DealNumber, moves: Int) -> SavedGame {
  SavedGame { deal_number, rival: none, moves: List.filled_by(moves, at => Id(at)) }
}

test "the unfinished games are those with a move made and a move left, latest first" {
  var archive = Archive([])
  for game in [saved(1, 3), saved(2, 0), saved(3, 9), saved(4, 10), saved(5, 1), saved(1, 4)] {
    _ = archive.keep(game, archive.find(game.deal_number), 0)
  }

  expect archive.unfinished() == [saved(1, 4), saved(5, 1), saved(3, 9)]
}

test "a change stands, and is the latest, even if the clock has been put back" {
  var archive = Archive([]), saves = List<Save>()
  for (game, now) in [(saved(1, 1), 9000), (saved(2, 1), 8000), (saved(1, 2), 7000)] {
    saves.push(archive.keep(game, archive.find(game.deal_number), now) else panic("it was seen"))
  }

  expect Archive(saves).latest() == saved(1, 2)
  expect Archive(saves.reversed()).latest() == saved(1, 2)
}

test "each change is the latest for a tab that reads the saves afresh, whatever their orders" {
  top = Int.max_value()
  order = each(Int.min_value(), 0, top - 2, top - 1, top)
  var saves = [saved(1, 1), saved(2, 1)].map(game => Save { game, history: [1000], order })
  for game in [saved(3, 1), saved(1, 2), saved(4, 1), saved(3, 2)] {
    var archive = Archive(saves)
    saves.push(archive.keep(game, archive.find(game.deal_number), 500) else panic("it was seen"))
    expect Archive(saves).latest() == game and Archive(saves.reversed()).latest() == game
  }

  expect Archive(saves).unfinished() == [saved(3, 2), saved(4, 1), saved(1, 2), saved(2, 1)]
}
