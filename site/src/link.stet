// A game as a link has it, such as "7", "marge" and "Clyde,Ingrid". address.stet joins those up.
import ./archive { SavedGame }
import ./deal { DealNumber, deal, names }
import ./game { Game, replay, the_moves_decide_the_game }
import ./pieces { Id, everyone }
import ./rival { Rival }

// The values of `deal`, `with` and `moves`.
pub data GameLink { cupboard: Text, opponent: Text, moves: Text }

pub fn link_to(game: SavedGame) -> GameLink {
  claim game.moves.is_empty() or spells(result, game)

  GameLink {
    cupboard: "{game.deal_number}",
    opponent: game.rival?.name else "friend",
    moves: game.moves.map(id => names[id]).join(","),
  }
}

// This is none unless every move can be made.
pub fn GameLink.game(self) -> SavedGame? {
  claim if result is some(found) { spells(self, found) and can_be_played(found) }
  claim if result is some(found) { 1 <= found.moves.size <= 10 }
  claim every meant: SavedGame {
    if spells(self, meant) and can_be_played(meant) { result == meant }
  }

  deal_number = try DealNumber.of(try @cupboard.to_int())
  opponent = @opponent.lower_ascii()
  rival = Rival.from_name(opponent)
  if rival is none and opponent != "friend" { return none }

  var moves = List<Id>()
  for at, name in @moves.split(',') {
    invariant moves.size == at
    invariant every meant: SavedGame {
      if spells(self, meant) { moves == meant.moves[..at] }
    }

    moves.push(try piece_named(name))
  }

  if replay(deal(deal_number), moves).turns.size < moves.size { return none }
  SavedGame { deal_number, rival, moves }
}

fn piece_named(name: Str) -> Id? {
  claim every id: Id { (result == id) == names[id].equals_no_case_ascii(name) }

  everyone.first_where(id => names[id].equals_no_case_ascii(name))
}

// The link has the game's cupboard, its opponent and the name of each move, whatever their
// capitals.
spec fn spells(link: GameLink, game: SavedGame) -> Bool {
  listed = link.moves.parts(',')
  link.cupboard.to_int() == game.deal_number
    and link.opponent.lower_ascii() == word_for(game.rival)
    and listed.size == game.moves.size
    and every at, id in game.moves { names[id].equals_no_case_ascii(listed[at]) }
}

spec fn word_for(rival: Rival?) -> Str {
  match rival {
    some(:kevin) => "kevin"
    some(:marge) => "marge"
    some(:landlady) => "landlady"
    none => "friend"
  }
}

spec fn can_be_played(game: SavedGame) -> Bool {
  replay(deal(game.deal_number), game.moves).turns.size == game.moves.size
}

// The couples, the scores and the recap all come from a game's turns.
pub proof fn a_link_gives_the_game_that_was_copied(game: Game, copied: SavedGame) {
  require identical(game.opening(), deal(copied.deal_number).shelves)
  require copied.moves == game.moves() and not game.turns.is_empty()
  claim if link_to(copied) returns link {
    if link.game() returns opened { opened == copied }
  }

  claim identical(replay(deal(copied.deal_number), copied.moves), game)

  spec again = replay(deal(copied.deal_number), copied.moves)
  the_moves_decide_the_game(game, again, again.turns.size)
  prove again.turns.size == game.turns.size
}
