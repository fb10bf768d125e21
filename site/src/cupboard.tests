import random
import ./deal { deal }
import ./pieces { Piece, everyone }
import ./samples { cast_of, two_couples }

fn couples(cupboard: Cupboard) -> List<Text> {
  shelves = cupboard.shelves
  shelves.residents(:lid)
    .filter_map(lid => "{shelves.name(lid)}+{shelves.name(try shelves.partners[lid])}")
}

test "a player scores the hearts that each of their paired pieces has for its partner" {
  cupboard = two_couples()
  expect couples(cupboard) == ["Ann+Bob", "Cat+Dan"]
  expect cupboard.shelves.score(:first) == 4 + 1 + 2 + 2
  expect cupboard.shelves.score(:second) == 0
}

test "a dumped lid goes on down its list, and the last one is left alone" {
  var cupboard = two_couples()
  expect cupboard.introduce(4, :second)
    == [Step { seeker: 4, found: 1, jilted: 0 }, Step { seeker: 0, found: 3, jilted: 2 }]
  expect couples(cupboard) == ["Ann+Dan", "Eve+Bob"]
  expect cupboard.shelves.score(:first) == 3 + 6 + 0 + 6
  expect cupboard.shelves.score(:second) == 6
}

test "a lid leaves for a new tub that it prefers" {
  var cupboard = two_couples()
  expect cupboard.introduce(5, :second) == [Step { seeker: 5, found: 0, jilted: 1 }]
  expect couples(cupboard) == ["Ann+Fay", "Cat+Dan"]
}

test "a newcomer that nobody wants changes nothing" {
  var cupboard = two_couples()
  expect cupboard.introduce(6, :second) == []
  expect couples(cupboard) == ["Ann+Bob", "Cat+Dan"]
}

// Gale and Shapley's algorithm as a textbook has it, starting with everyone single. Each piece
// has a list of those that it would accept, best first.
fn deferred_acceptance(proposers: [Id], lists: [List<Id>]) -> [Id?; cast_size] {
  var partners: [Id?; cast_size] = [none; cast_size], asked = [0; cast_size]
  var unattached: List<Id> = proposers
  while unattached.pop() is some(suitor) {
    judge = lists[suitor].get(asked[suitor]) else continue
    asked[suitor] += 1
    if lists[judge].first_where(id => id == suitor or partners[judge] == id) != suitor {
      unattached.push(suitor)
      continue
    }

    if partners[judge] is some(loser) {
      partners[loser] = none
      unattached.push(loser)
    }

    partners[judge] = suitor
    partners[suitor] = judge
  }

  partners
}

fn lists_of_residents(shelves: Shelves) -> List<List<Id>> {
  everyone.map(judge => shelves.cast.ranking(judge).filter(id => shelves.holds(id)))
}

fn textbook_partners(shelves: Shelves) -> [Id?; cast_size] {
  deferred_acceptance(shelves.residents(:lid), lists_of_residents(shelves))
}

// The same pieces may have several stable matchings, and which is right depends on who was with
// whom before. It's the best one for the newcomer's kind in which none of the other kind loses
// ground. The textbook finds that if those strike out everyone below their former partners.
fn textbook_partners_after(former: [Id?], newcomer: Id, shelves: Shelves) -> [Id?; cast_size] {
  proposing = shelves.kind(newcomer)
  var lists = lists_of_residents(shelves)
  for judge in everyone.filter(id => shelves.kind(id) != proposing) {
    if lists[judge].find_where(id => former[judge] == id) is some(at) {
      lists[judge].truncate(at + 1)
    }
  }

  deferred_acceptance(shelves.residents(proposing), lists)
}

fn expect_the_textbooks_couples_at_every_turn(take cupboard: Cupboard, seed: Int) {
  var rng = random.new(seed)
  for newcomer in rng.sample(cupboard.shelves.drawer(), cast_size) {
    former = cupboard.shelves.partners
    _ = cupboard.introduce(newcomer, :first)
    expect cupboard.shelves.partners == textbook_partners_after(former, newcomer, cupboard.shelves)
  }
}

test "when lids and tubs come mixed, the couples are the textbook's" (
  pieces: [Piece; 20],
  seed: u32,
) {
  expect_the_textbooks_couples_at_every_turn(Cupboard(Cast { pieces }), seed)
}

// Real deals are picked for their long chains.
test "in a real game, the couples are the textbook's" {
  for number in 1..=200 {
    expect_the_textbooks_couples_at_every_turn(deal(number), number)
  }
}

test "the order of arrival decides between two stable matchings" {
  // Ann wants Bob, who wants Cat, who wants Dan, who wants Ann.
  cast = cast_of([
    "Ann small round red lid size color",
    "Bob small round blue tub color size",
    "Cat large round blue lid size color",
    "Dan large round red tub color size",
  ])
  var lid_last = Cupboard(cast), tub_last = Cupboard(cast)
  for id in [3, 0, 1, 2] { _ = lid_last.introduce(id, :first) }
  for id in [0, 1, 2, 3] { _ = tub_last.introduce(id, :first) }
  expect couples(lid_last) == ["Ann+Bob", "Cat+Dan"]
  expect couples(tub_last) == ["Ann+Dan", "Cat+Bob"]
}

// Every stable matching of the same pieces leaves the same ones single.
test "after every turn, the same pieces are single as in the textbook" (
  pieces: [Piece; 20],
  seed: u32,
) {
  var cupboard = Cupboard(Cast { pieces }), rng = random.new(seed)
  for newcomer in rng.sample(everyone, cast_size) {
    _ = cupboard.introduce(newcomer, :first)
    expected = textbook_partners(cupboard.shelves)
    expect cupboard.shelves.partners.map(it => it is none) == expected.map(it => it is none)
  }
}

test "if the tubs come first, the couples are exactly the textbook's" (pieces: [Piece; 20]) {
  var cupboard = Cupboard(Cast { pieces })
  for newcomer in everyone.sorted_by(id => pieces[id].kind == :lid) {
    _ = cupboard.introduce(newcomer, :first)
  }

  expect cupboard.shelves.partners == textbook_partners(cupboard.shelves)
}
