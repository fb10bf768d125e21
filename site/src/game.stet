// Taking turns, and who wins.
import ./cupboard { Cupboard, Link }
import ./pieces { Id }
import ./shelves { Player, Shelves }

pub const turn_count = 10

pub data Turn { player: Player, newcomer: Id, chain: List<Link>, before: Shelves, after: Shelves }

pub fn Turn.breakups(self) -> Int { @chain.count(link => link.jilted is not none) }

// The newcomer is in, and nobody has proposed yet.
pub fn Turn.on_arrival(self) -> Shelves {
  var shelves = @before
  shelves.owners[@newcomer] = @player
  shelves
}

// The piece that the chain ends on, if that finds nobody.
pub fn Turn.loner(self) -> Id? {
  last = @chain.last() else return @newcomer
  last.jilted
}

pub fn Turn.gain(self, player: Player) -> Int { @after.score(player) - @before.score(player) }

pub type Game { pub readonly cupboard: Cupboard, pub readonly turns: List<Turn> }
  claim @turns.size <= turn_count
  claim every i in 0..@turns.size { (@turns[i].player == :first) == (i % 2 == 0) }

pub fn Game.new(take cupboard: Cupboard) -> Game { Game { cupboard, turns: [] } }

pub fn Game.player_to_move(self) -> Player {
  if @turns.size % 2 == 0 { :first } else { :second }
}

pub fn Game.is_over(self) -> Bool { @turns.size == turn_count }

// Returns false if the move isn't allowed.
pub fn Game.play(edit self, newcomer: Id) -> Bool {
  claim result == (old @turns.size < turn_count and not (old @cupboard).shelves.holds(newcomer))
  claim if not result { identical(self, old self) }
  claim if result {
    @turns.size == old @turns.size + 1
      and @cupboard.shelves.owners[newcomer] == old @player_to_move()
  }

  if @is_over() or @cupboard.shelves.holds(newcomer) { return false }
  player = @player_to_move()
  before = @cupboard.shelves
  chain = @cupboard.introduce(newcomer, player)
  @turns.push(Turn { player, newcomer, chain, before, after: @cupboard.shelves })
  true
}

// What would happen if this were the next move.
pub fn Game.foresee(self, newcomer: Id) -> Turn? {
  var trial = copy self
  if trial.play(newcomer) { trial.turns.pop() } else { none }
}

pub fn Game.moves(self) -> List<Id> { @turns.map(turn => turn.newcomer) }

// This is none while the scores are level.
pub fn Game.leader(self) -> Player? {
  spec lead = @cupboard.shelves.score(:first) - @cupboard.shelves.score(:second)
  claim (result == :first) == (lead > 0) and (result == :second) == (lead < 0)

  shelves = @cupboard.shelves
  Player.all.first_where(player => shelves.score(player) > shelves.score(player.other()))
}

// Plays the moves in order, and stops at the first that isn't allowed.
pub fn replay(take cupboard: Cupboard, moves: [Id]) -> Game {
  var game = Game(cupboard)
  for newcomer in moves {
    if not game.play(newcomer) { break }
  }

  game
}
