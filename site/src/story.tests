import random
import ./cupboard { Cupboard }
import ./deal { deal }
import ./game { replay }
import ./pieces { Cast, Piece, everyone }
import ./samples { turn_with }

fn scenes(newcomer: Id) -> List<Scene> { beats_of(turn_with(newcomer)).map(beat => beat.scene) }

test "a new lid's episode follows each dumped lid in turn" {
  expect scenes(4) == [
    :arrives(4),
    :proposes(4, 1), :trades_up(1, 0, 4), :pairs(4, 1, 0),
    :proposes(0, 3), :trades_up(3, 2, 0), :pairs(0, 3, 2),
    :stays_single(2),
  ]
}

test "a lid leaves its tub before it proposes to a new one" {
  expect scenes(5) == [
    :arrives(5),
    :turns_heads(5, 0, [0]),
    :walks_out(0, 1, 5),
    :proposes(0, 5),
    :pairs(0, 5, 1),
    :stays_single(1),
  ]
}

expect scenes(6) == [:arrives(6), :stays_single(6)]

test "an episode is true to the rankings, and ends where its turn does" (pieces: [Piece; 20]) {
  var cupboard = Cupboard(Cast { pieces })
  for id in 0..10 { _ = cupboard.introduce(id, :first) }
  for turn in replay(cupboard, everyone[10..]).turns {
    beats = beats_of(turn)
    expect beats.last()?.shelves == turn.after
    expect beats.all(is_truthful)
  }
}

fn is_truthful(beat: Beat) -> Bool {
  shelves = beat.shelves
  match beat.scene {
    :refuses(tub, lid, partner) => shelves.cast.prefers(tub, partner, lid)
    :proposes(lid, tub) => shelves.partners[lid] is none and shelves.is_willing(tub, lid)
    :trades_up(judge, jilted, better) | :walks_out(judge, jilted, better) =>
      shelves.cast.prefers(judge, better, jilted)
    :turns_heads(_, favorite, admirers) => admirers.first() == favorite
    :pairs(lid, tub, _) => shelves.kind(lid) == :lid and shelves.partners[tub] == lid
    :stays_single(loner) => not everyone.any(id => shelves.is_willing(id, loner))
    :arrives(newcomer) => shelves.holds(newcomer)
  }
}

fn real_episodes() -> List<List<Beat>> {
  List.filled_by(100, at => at + 1).flat_map(number => {
    var rng = random.new(number)
    cupboard = deal(number)
    replay(cupboard, rng.sample(cupboard.shelves.drawer(), 10)).turns.map(beats_of)
  })
}

test "a lid asks each tub on its list in turn, and skips none that would have it" {
  for beats in real_episodes() {
    shelves = beats[0].shelves
    :arrives(newcomer) = beats[0].scene else panic("an episode begins with an arrival")
    if shelves.kind(newcomer) == :tub { continue }

    var seeker = newcomer
    var to_ask = shelves.cast.ranking(seeker).filter(id => shelves.holds(id))
    for beat in beats {
      match beat.scene {
        :refuses(tub, lid, _) | :proposes(lid, tub) => {
          next = to_ask.remove(0)
          expect lid == seeker and tub == next
        }
        :trades_up(ex, jilted, _) => {
          seeker = jilted
          list = shelves.cast.ranking(seeker).filter(id => shelves.holds(id))
          at = list.find(ex) else panic("they were a couple")
          expect list[..at].all(tub => not beat.shelves.is_willing(tub, jilted))
          to_ask = copy list[at + 1..]
        }
        :stays_single(loner) => expect loner == seeker and to_ask.is_empty()
        else => {}
      }
    }
  }
}

test "a free tub is admired by just the lids that would have it, and takes the best" {
  for beats in real_episodes() {
    for beat in beats {
      :turns_heads(tub, favorite, admirers) = beat.scene else continue
      expect admirers.sorted() == everyone.filter(id => beat.shelves.is_willing(id, tub))
      expect admirers.all(lid => lid == favorite or beat.shelves.cast.prefers(tub, favorite, lid))
    }
  }
}
