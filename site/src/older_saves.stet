// What earlier versions of the page saved. It's only read, and a cupboard's next save outranks it.
import json { Json }
import storage
import ./archive { Save, SavedGame }
import ./deal { DealNumber, deal }
import ./game { replay }

// The game that changed last comes first.
pub data GameList { games: List<SavedGame> }
pub GameList is Json

// The first version kept a single game, and the next kept them all in one list.
live single = storage.slot("game", SavedGame { deal_number: 1, rival: :kevin, moves: [] })

live listed =
  storage.slot("games", GameList { games: if @single.found is some(only) { [only] } else { [] } })

pub fn read() -> List<Save> {
  games = one_for_each_cupboard(
    if @listed.is_unreadable {
      salvage(Storage.get(:local, "games") else "")
    } else {
      @listed.value.games
    }
  )

  // These have no times, so every newer save follows an empty history, and outranks them. Their
  // orders count down from 0, which keeps the list's order, and puts them behind every newer save.
  List.filled_by(games.size, at => Save { game: games[at], history: [], order: -at })
}

pub fn damaged_keys() -> List<Text> {
  var keys = List<Text>()
  if @single.is_unreadable { keys.push("game") }
  if @listed.is_unreadable or read().size < @listed.value.games.size { keys.push("games") }
  keys
}

// The games that can still be read in a damaged list. Each lies between two braces, with no others
// inside it, so they can be told apart even if the text is no longer JSON.
fn salvage(text: Str) -> List<SavedGame> {
  text.split('{').list().filter_map(part => json.try_decode<SavedGame>("\{{part.cut('}').0}}"))
}

// Damage to a game's number can put it in another's cupboard. The one that fits best there is kept.
fn one_for_each_cupboard(games: [SavedGame]) -> List<SavedGame> {
  var kept = Map<DealNumber, SavedGame>()
  for game in games {
    if kept.get(game.deal_number) is some(other) and fit(other) >= fit(game) { continue }
    kept[game.deal_number] = game
  }

  kept.values()
}

// A game whose moves can all be made fits better than one whose can't, and then a longer one does.
type Fit { is_all_legal: Bool, legal_moves: Int }
Fit is Ordered

fn fit(game: SavedGame) -> Fit {
  legal_moves = replay(deal(game.deal_number), game.moves).turns.size
  Fit { is_all_legal: legal_moves == game.moves.size, legal_moves }
}
