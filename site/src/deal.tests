test "a deal is fair, varied and in alphabetical order" {
  shelves = deal(each(1, 2, 77, 5000, 9999)).shelves
  pieces = shelves.cast.pieces
  expect shelves.score(:first) == shelves.score(:second)
  expect shelves.drawer().size == 12 and shelves.drawer().count(id => shelves.kind(id) == :lid) == 6
  for kind in Kind.all {
    for player in Player.all {
      expect shelves.residents(kind).count(id => shelves.owners[id] == player) == 2
    }
  }

  expect Set.of(pieces.map(it => (it.size, it.shape, it.color))).size == 20
  expect pieces.map(it => it.name) == pieces.map(it => it.name).sorted()
}

expect deal(7) == deal(7) and deal(7) != deal(8)
