// The games that the browser keeps, which is one for each cupboard that's been played.
import json { Json }
import ./deal { DealNumber }
import ./game { turn_count }
import ./pieces { Id }
import ./rival { Rival }

// With no rival, two people are playing.
pub data SavedGame { deal_number: DealNumber, rival: Rival?, moves: List<Id> }
pub SavedGame is Json

// The game that changed last comes first.
pub type Archive { games: List<SavedGame> }
pub Archive is Json

pub fn Archive.new(take game: SavedGame?) -> Archive {
  Archive { games: if game is some(only) { [only] } else { [] } }
}

pub fn Archive.latest(self) -> SavedGame? { @games.first() }

pub fn Archive.find(self, cupboard: DealNumber) -> SavedGame? {
  @games.first_where(game => game.deal_number == cupboard)
}

pub fn Archive.unfinished(self) -> List<SavedGame> {
  @games.filter(game => 0 < game.moves.size < turn_count)
}

pub fn Archive.keep(edit self, game: SavedGame) {
  claim @find(game.deal_number) == game and @latest() == game

  // Playing in one cupboard never costs anyone their game in another.
  claim every other: DealNumber {
    other == game.deal_number or @find(other) == old @find(other)
  }

  if @games.find_where(it => it.deal_number == game.deal_number) is some(at) {
    _ = @games.remove(at)
  }

  @games.insert(0, game)
}
