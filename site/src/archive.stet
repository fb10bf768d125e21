// The games that the browser keeps, which is one for each cupboard that's been played.
import json { Json }
import ./deal { DealNumber }
import ./game { turn_count }
import ./pieces { Id }
import ./rival { Rival }

// With no rival, two people are playing.
pub data SavedGame { deal_number: DealNumber, rival: Rival?, moves: List<Id> }
pub SavedGame is Json

// Whether putting this game in the other's place would lose none of the other's moves.
pub fn SavedGame.goes_on_from(self, other: SavedGame) -> Bool {
  claim result == every at, piece in other.moves {
    @moves.get(at) == piece and @rival == other.rival and @deal_number == other.deal_number
  }

  other.moves.is_empty()
    or (@deal_number == other.deal_number
      and @rival == other.rival
      and other.moves.size <= @moves.size
      and @moves[..other.moves.size] == other.moves)
}

// The game that changed last comes first.
pub type Archive { games: List<SavedGame> }
pub Archive is Json

pub fn Archive.new(take game: SavedGame?) -> Archive {
  Archive { games: if game is some(only) { [only] } else { [] } }
}

pub fn Archive.latest(self) -> SavedGame? { @games.first() }

pub fn Archive.find(self, cupboard: DealNumber) -> SavedGame? {
  @games.first_where(game => game.deal_number == cupboard)
}

pub fn Archive.unfinished(self) -> List<SavedGame> {
  @games.filter(game => 0 < game.moves.size < turn_count)
}

// `seen` is the cupboard's game as the caller last knew it. Returns the game that's there now.
pub fn Archive.keep(edit self, game: SavedGame, seen: SavedGame?) -> SavedGame {
  claim @find(game.deal_number) == result

  // A game is only replaced by someone who has seen it as it stands.
  spec standing = old @find(game.deal_number)
  claim if standing is none or standing == seen {
    result == game and @latest() == game
  } else {
    identical(self, old self)
  }

  // Playing in one cupboard never costs anyone their game in another.
  claim every other: DealNumber {
    other == game.deal_number or @find(other) == old @find(other)
  }

  if @games.find_where(it => it.deal_number == game.deal_number) is some(at) {
    if @games[at] != seen { return @games[at] }
    _ = @games.remove(at)
  }

  @games.insert(0, game)
  game
}
