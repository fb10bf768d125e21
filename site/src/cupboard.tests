import random
import ./pieces { Piece, everyone }
import ./samples { two_couples }

fn couples(cupboard: Cupboard) -> List<Text> {
  shelves = cupboard.shelves
  shelves.residents(:lid)
    .filter_map(lid => "{shelves.name(lid)}+{shelves.name(try shelves.partners[lid])}")
}

test "a player scores the hearts that each of their paired pieces has for its partner" {
  cupboard = two_couples()
  expect couples(cupboard) == ["Ann+Bob", "Cat+Dan"]
  expect cupboard.shelves.score(:first) == 4 + 1 + 2 + 2
  expect cupboard.shelves.score(:second) == 0
}

test "a dumped lid goes on down its list, and the last one is left alone" {
  var cupboard = two_couples()
  expect cupboard.introduce(4, :second)
    == [Link { seeker: 4, found: 1, jilted: 0 }, Link { seeker: 0, found: 3, jilted: 2 }]
  expect couples(cupboard) == ["Ann+Dan", "Eve+Bob"]
  expect cupboard.shelves.score(:first) == 3 + 6 + 0 + 6
  expect cupboard.shelves.score(:second) == 6
}

test "a lid leaves for a new tub that it prefers" {
  var cupboard = two_couples()
  expect cupboard.introduce(5, :second) == [Link { seeker: 5, found: 0, jilted: 1 }]
  expect couples(cupboard) == ["Ann+Fay", "Cat+Dan"]
}

test "a newcomer that nobody wants changes nothing" {
  var cupboard = two_couples()
  expect cupboard.introduce(6, :second) == []
  expect couples(cupboard) == ["Ann+Bob", "Cat+Dan"]
}

// Gale and Shapley's algorithm as a textbook has it, starting with everyone single.
fn textbook_partners(shelves: Shelves) -> [Id?; cast_size] {
  var partners: [Id?; cast_size] = [none; cast_size], asked = [0; cast_size]
  var unattached = shelves.residents(:lid)
  while unattached.pop() is some(lid) {
    tub = shelves.cast.ranking(lid).filter(id => shelves.holds(id)).get(asked[lid]) else continue
    asked[lid] += 1
    suitors = shelves.cast.ranking(tub).filter(id => id == lid or partners[tub] == id)
    partners[tub] = suitors[0]
    partners[suitors[0]] = tub
    if suitors.get(1) is some(loser) {
      partners[loser] = none
      unattached.push(loser)
    }
  }

  partners
}

// Every stable matching of the same pieces leaves the same ones single.
test "after every turn, the same pieces are single as in the textbook" (
  pieces: [Piece; 20],
  seed: u32,
) {
  var cupboard = Cupboard(Cast { pieces }), rng = random.new(seed)
  for newcomer in rng.sample(everyone, cast_size) {
    _ = cupboard.introduce(newcomer, :first)
    expected = textbook_partners(cupboard.shelves)
    expect cupboard.shelves.partners.map(it => it is none) == expected.map(it => it is none)
  }
}

test "if the tubs come first, the couples are exactly the textbook's" (pieces: [Piece; 20]) {
  var cupboard = Cupboard(Cast { pieces })
  for newcomer in everyone.sorted_by(id => pieces[id].kind == :lid) {
    _ = cupboard.introduce(newcomer, :first)
  }

  expect cupboard.shelves.partners == textbook_partners(cupboard.shelves)
}
