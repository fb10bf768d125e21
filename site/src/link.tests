import random
import ./samples { lost_game }

const whole_game = lost_game.join(",")

fn read_link(cupboard: Str, opponent: Str, moves: Str) -> SavedGame? {
  GameLink { cupboard, opponent, moves }.game()
}

test "capitals don't matter" {
  expect read_link("12", "Friend", "ada,MIDGE,Rita")
    == SavedGame { deal_number: 12, rival: none, moves: [0, 12, 16] }
  expect read_link("2", "LandLady", "bORIS")
    == SavedGame { deal_number: 2, rival: :landlady, moves: [1] }
}

test "a link with any one thing wrong gives no game" {
  expect read_link("7", "marge", whole_game)?.moves.size == 10
  for cupboard in ["", "0", "-7", "10000", "7.0", "soup", "99999999999999999999"] {
    expect read_link(cupboard, "marge", "Clyde") is none
  }

  for opponent in ["", "nobody", "Aunt Marge", "marge,kevin"] {
    expect read_link("7", opponent, "Clyde") is none
  }

  for moves in ["", ",", "Clyde,", ",Clyde", "Clyde, Ingrid", "Clyd", "Clyde,Zed", "2"] {
    expect read_link("7", "marge", moves) is none
  }

  for moves in ["Ada", "Clyde,Ada", "Clyde,Ingrid,clyde", "{whole_game},Khalid"] {
    expect read_link("7", "marge", moves) is none
  }
}

test "after any turn, a link has the recap's names, and gives that game" (
  deal_number: DealNumber,
  rival: Rival?,
  seed: u16,
) {
  var game = Game(deal(deal_number)), rng = random.new(seed)
  for piece in rng.sample(game.cupboard.shelves.drawer(), 10) {
    expect game.play(piece)
    saved = SavedGame { deal_number, rival, moves: game.moves() }
    link = link_to(saved)
    expect link.moves == game.turns.map(turn => turn.after.name(turn.newcomer)).join(",")
    expect link.game() == saved
  }
}
