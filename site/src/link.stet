// A game as a link has it, such as "?deal=7&with=marge&moves=Clyde,Ingrid".
import ./archive { SavedGame }
import ./deal { DealNumber, deal, names }
import ./game { replay }
import ./pieces { Id, everyone }
import ./rival { Rival }

// The values of `deal`, `with` and `moves`.
pub data GameLink { cupboard: Text, opponent: Text, moves: Text }

pub fn link_to(game: SavedGame) -> GameLink {
  GameLink {
    cupboard: "{game.deal_number}",
    opponent: game.rival?.name else "friend",
    moves: game.moves.map(id => names[id]).join(","),
  }
}

pub fn GameLink.query(self) -> Text { "?deal={@cupboard}&with={@opponent}&moves={@moves}" }

// This is none unless every move can be made.
pub fn GameLink.game(self) -> SavedGame? {
  deal_number = try DealNumber.of(try @cupboard.to_int())
  opponent = @opponent.lower_ascii()
  rival = Rival.from_name(opponent)
  if rival is none and opponent != "friend" { return none }

  var moves = List<Id>()
  for name in @moves.split(',') { moves.push(try piece_named(name)) }
  if replay(deal(deal_number), moves).turns.size < moves.size { return none }
  SavedGame { deal_number, rival, moves }
}

fn piece_named(name: Str) -> Id? {
  everyone.first_where(id => names[id].equals_no_case_ascii(name))
}
