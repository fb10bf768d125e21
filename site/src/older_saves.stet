// What earlier versions of the page saved. It's only read, and a cupboard's next save outranks it.
import json { Json }
import storage
import ./archive { Save, SavedGame }

// The game that changed last comes first.
pub data GameList { games: List<SavedGame> }
pub GameList is Json

// The first version kept a single game, and the next kept them all in one list.
live single = storage.slot("game", SavedGame { deal_number: 1, rival: :kevin, moves: [] })

live listed =
  storage.slot("games", GameList { games: if @single.found is some(only) { [only] } else { [] } })

pub fn read() -> List<Save> {
  if @listed.is_unreadable {
    _ = Storage.set(:local, "games.unread", Storage.get(:local, "games"))
  }

  games = @listed.value.games
  List.filled_by(games.size, at => Save { game: games[at], history: [], order: -at })
}
