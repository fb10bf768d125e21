// The games that the browser keeps, which is one for each cupboard that's been played.
import json { Json }
import ./deal { DealNumber }
import ./game { turn_count }
import ./pieces { Id }
import ./rival { Rival }

// With no rival, two people are playing.
pub data SavedGame { deal_number: DealNumber, rival: Rival?, moves: List<Id> }
pub SavedGame is Json

pub type Progress = unstarted | unfinished | finished

pub fn SavedGame.progress(self) -> Progress {
  if @moves.is_empty() { return :unstarted }
  if @moves.size < turn_count { :unfinished } else { :finished }
}

// As in "a game with Aunt Marge", or "a game with a friend".
pub fn SavedGame.opponent(self) -> Str { @rival?.title else "a friend" }

// Whether putting this game in the other's place would lose none of the other's moves.
pub fn SavedGame.goes_on_from(self, other: SavedGame) -> Bool {
  claim result == every at, piece in other.moves {
    @moves.get(at) == piece and @rival == other.rival and @deal_number == other.deal_number
  }

  other.moves.is_empty()
    or (@deal_number == other.deal_number
      and @rival == other.rival
      and other.moves.size <= @moves.size
      and @moves[..other.moves.size] == other.moves)
}

// One change to a cupboard's game. Its `history` has the time of each change that led to it, and
// then its own, in milliseconds. Its `order` is higher than that of any save known when it was
// made. If damage has left no higher Int, the count goes on in `tally`, which can always take one
// more mark. No other save has that field.
pub data Save { game: SavedGame, history: List<Int>, order: Int, tally: Text? = none }
pub Save is Json { is_saved = true }

// Of the games in different cupboards, the one for which this is highest changed last.
fn Save.recency(self) -> (Int, Int) { (@order, @tally?.size else 0) }

// Whether this was made by going on from the other, in one change or more.
pub fn Save.follows(self, other: Save) -> Bool {
  other.history.size < @history.size and @history[..other.history.size] == other.history
}

// The time of the first change that `earlier` doesn't have, if this follows it. With none, that's
// the first of all.
pub fn Save.first_change_since(self, earlier: Save?) -> Int? {
  @history.get(earlier?.history.size else 0)
}

// Without the time of its own change, a save ties with the one that it came from, and so any other
// change to that one outranks it.
pub fn Save.undated(self) -> Save { Save { ..self, history: @history[..@history.size - 1] } }

pub fn Save.dated(self, now: Int) -> Save { Save { ..self, history: @history + [now] } }

// A save outranks those that it follows. Where two went different ways, the one that did so first
// outranks the other, whose tab can't have heard of it.
pub fn Save.outranks(self, other: Save) -> Bool {
  claim result == any at in 0..@history.size { gets_in_first(@history, other.history, at) }
  claim result
    or @history == other.history
    or any at in 0..other.history.size { gets_in_first(other.history, @history, at) }

  for at, time in @history {
    prove other.history.get(at) == time
      or gets_in_first(@history, other.history, at)
      or gets_in_first(other.history, @history, at)
    others = other.history.get(at) else return true
    if time != others { return time < others }
  }

  prove @history == other.history or gets_in_first(other.history, @history, @history.size)
  false
}

// The two agree before `at`. There the first has a change, and the second has none or a later one.
spec fn gets_in_first(first: [Int], second: [Int], at: Int) -> Bool {
  0 <= at < first.size
    and at <= second.size
    and (every before in 0..at { first[before] == second[before] })
    and (at == second.size or first[at] < second[at])
}

// Two tabs that knew the same save each made a change, and then any number more. The one that made
// its change later, without having heard of the other's, never displaces it.
pub proof fn a_tab_that_is_behind_erases_nothing(ahead: Save, behind: Save, shared: Size) {
  require shared < ahead.history.size and shared < behind.history.size
  require ahead.history[..shared] == behind.history[..shared]
  require ahead.history[shared] < behind.history[shared]
  claim ahead.outranks(behind) and not behind.outranks(ahead)
}

// So every tab picks the same save, in whatever order it hears of them, unless their times all tie.
pub proof fn saves_have_one_ranking(a: Save, b: Save, c: Save) {
  claim if a.outranks(b) and b.outranks(c) { a.outranks(c) }
  claim a.history == b.history or a.outranks(b) != b.outranks(a)
}

// The save that stands in each cupboard.
pub type Archive { saves: Map<DealNumber, Save> }
  claim every cupboard, save in @saves { save.game.deal_number == cupboard }

// Of two saves that tie, the first stands.
pub fn Archive.new(saves: [Save]) -> Archive {
  claim every _, save in result.saves { saves.has(save) }

  // A save gives way only to one in its own cupboard, and never to one that it outranks.
  claim every save in saves {
    result.save_in(save.game.deal_number) is some(standing) and not save.outranks(standing)
  }

  var standing = Map<DealNumber, Save>()
  for save in saves {
    if standing.get(save.game.deal_number) is some(other) and not save.outranks(other) { continue }
    standing[save.game.deal_number] = save
  }

  Archive { saves: standing }
}

pub fn Archive.save_in(self, cupboard: DealNumber) -> Save? { @saves.get(cupboard) }

pub fn Archive.find(self, cupboard: DealNumber) -> SavedGame? { @saves.get(cupboard)?.game }

pub fn Archive.latest(self) -> SavedGame? { @saves.values().max_by(save => save.recency())?.game }

// The game that changed last comes first.
pub fn Archive.unfinished(self) -> List<SavedGame> {
  saves = @saves.values().filter(save => save.game.progress() == :unfinished)
  saves.sorted_by(save => save.recency()).reversed().map(save => save.game)
}

// `seen` is the cupboard's game as the caller last knew it. Returns the new save, unless there's
// another game there now.
pub fn Archive.keep(edit self, game: SavedGame, seen: SavedGame?, now: Int) -> Save? {
  // A game is only replaced by someone who has seen it as it stands.
  spec standing = old @find(game.deal_number)
  claim if standing is none or standing == seen {
    result?.game == game and @save_in(game.deal_number) == result
  } else {
    result is none and identical(self, old self)
  }

  // The new save outranks the one that it replaces.
  claim if result is some(new) and old @save_in(game.deal_number) is some(replaced) {
    new.follows(replaced) and new.outranks(replaced)
  }

  // It's then the latest, whatever the clock and the other saves say.
  claim result is none or @latest() == game

  // Playing in one cupboard never costs anyone their game in another.
  claim every other: DealNumber {
    other == game.deal_number or @save_in(other) == old @save_in(other)
  }

  before = @save_in(game.deal_number)
  if before is some(save) and save.game != seen { return none }

  // The clock may have been put back, so the order can't go by that alone.
  (highest, marks) = @saves.values().map(save => save.recency()).max() else (0, 0)
  var save = Save { game, history: (before?.history else []) + [now], order: highest }
  if highest < Int.max_value() {
    save.order = max(now, highest + 1)
  } else {
    save.tally = "|".repeat(marks + 1)
  }

  @saves[game.deal_number] = save
  save
}
