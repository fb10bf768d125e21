import ./cupboard { Cupboard }
import ./game { replay }
import ./pieces { Cast, Piece, everyone }
import ./samples { turn_with }

fn scenes(newcomer: Id) -> List<Scene> { beats_of(turn_with(newcomer)).map(beat => beat.scene) }

test "a new lid's episode follows each dumped lid in turn" {
  expect scenes(4) == [
    :arrives(4),
    :proposes(4, 1), :trades_up(1, 0, 4), :pairs(4, 1, 0),
    :proposes(0, 3), :trades_up(3, 2, 0), :pairs(0, 3, 2),
    :stays_single(2),
  ]
}

test "a lid leaves its tub before it proposes to a new one" {
  expect scenes(5) == [
    :arrives(5),
    :turns_heads(5, 0, [0]),
    :walks_out(0, 1, 5),
    :proposes(0, 5),
    :pairs(0, 5, 1),
    :stays_single(1),
  ]
}

expect scenes(6) == [:arrives(6), :stays_single(6)]

test "an episode is true to the rankings, and ends where its turn does" (pieces: [Piece; 20]) {
  var cupboard = Cupboard(Cast { pieces })
  for id in 0..10 { _ = cupboard.introduce(id, :first) }
  for turn in replay(cupboard, everyone[10..]).turns {
    beats = beats_of(turn)
    expect beats.last()?.shelves == turn.after
    expect beats.all(is_truthful)
  }
}

fn is_truthful(beat: Beat) -> Bool {
  shelves = beat.shelves
  match beat.scene {
    :refuses(tub, lid, partner) => shelves.cast.prefers(tub, partner, lid)
    :proposes(lid, tub) => shelves.partners[lid] is none and shelves.is_willing(tub, lid)
    :trades_up(judge, jilted, better) | :walks_out(judge, jilted, better) =>
      shelves.cast.prefers(judge, better, jilted)
    :turns_heads(_, favorite, admirers) => admirers.first() == favorite
    :pairs(lid, tub, _) => shelves.kind(lid) == :lid and shelves.partners[tub] == lid
    :stays_single(loner) => not everyone.any(id => shelves.is_willing(id, loner))
    :arrives(newcomer) => shelves.holds(newcomer)
  }
}
