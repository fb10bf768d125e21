// Taking turns, and who wins.
import ./cupboard {
  Cupboard, Step, are_proper_couples, follows_the_rules, is_settled, next_seeker, played_out,
  whole_chains_agree, with_newcomer,
}
import ./pieces { Id }
import ./shelves { Player, Shelves }

pub const turn_count = 10

// Spoilers, episodes, recaps and reruns are all drawn from a Turn, and only this file can make one.
pub type Turn {
  pub readonly player: Player,
  pub readonly newcomer: Id,
  pub readonly chain: List<Step>,
  pub readonly before: Shelves,
  pub readonly after: Shelves,
}
  claim are_proper_couples(@before) and is_settled(@before) and not @before.holds(@newcomer)
  claim are_proper_couples(@after) and is_settled(@after)
  claim follows_the_rules(with_newcomer(@before, @newcomer, @player), @newcomer, @chain)
  claim identical(@after, played_out(with_newcomer(@before, @newcomer, @player), @chain))

pub fn Turn.newcomer_name(self) -> Str { @after.name(@newcomer) }

pub fn Turn.breakups(self) -> Int { @chain.count(step => step.jilted is not none) }

// The newcomer is in, and nobody has proposed yet.
pub fn Turn.on_arrival(self) -> Shelves {
  claim identical(result, with_newcomer(@before, @newcomer, @player))

  var shelves = @before
  shelves.owners[@newcomer] = @player
  shelves
}

// The piece that the chain ends on, if that finds nobody.
pub fn Turn.loner(self) -> Id? {
  claim result == next_seeker(@newcomer, @chain)
  claim if result is some(loner) { @after.partners[loner] is none }

  last = @chain.last() else return @newcomer
  last.jilted
}

pub fn Turn.gain(self, player: Player) -> Int { @after.score(player) - @before.score(player) }

pub type Game { pub readonly cupboard: Cupboard, pub readonly turns: List<Turn> }
  claim @turns.size <= turn_count
  claim every i in 0..@turns.size { (@turns[i].player == :first) == (i % 2 == 0) }
  // Each turn starts where the one before it ended, and the last ends at the cupboard as it is now.
  claim every i in 1..@turns.size { identical(@turns[i].before, @turns[i - 1].after) }
  claim if @turns.last() is some(last) { identical(last.after, @cupboard.shelves) }

pub fn Game.new(take cupboard: Cupboard) -> Game { Game { cupboard, turns: [] } }

pub fn Game.player_to_move(self) -> Player {
  if @turns.size % 2 == 0 { :first } else { :second }
}

pub fn Game.is_over(self) -> Bool {
  claim result == (@turns.size == 2 * 5)  // That's five turns each.

  @turns.size == turn_count
}

// Returns false if the move isn't allowed.
pub fn Game.play(edit self, newcomer: Id) -> Bool {
  claim result == (old @turns.size < turn_count and not (old @cupboard).shelves.holds(newcomer))
  claim if not result { identical(self, old self) }
  claim if result {
    @turns.size == old @turns.size + 1
      and @cupboard.shelves.owners[newcomer] == old @player_to_move()
  }

  // Nothing that's already happened is rewritten.
  claim every i in 0..old @turns.size { identical(@turns[i], (old @turns)[i]) }
  claim identical(@cupboard.shelves.cast, (old @cupboard).shelves.cast)
  claim every id: Id {
    id == newcomer or @cupboard.shelves.owners[id] == (old @cupboard).shelves.owners[id]
  }

  claim if result { is_next_turn(old self, newcomer, @turns[@turns.size - 1]) }
  claim terminates
  claim never panics

  if @is_over() or @cupboard.shelves.holds(newcomer) { return false }
  player = @player_to_move()
  before = @cupboard.shelves
  chain = @cupboard.introduce(newcomer, player)
  @turns.push(Turn { player, newcomer, chain, before, after: @cupboard.shelves })
  true
}

spec fn is_next_turn(game: Game, newcomer: Id, turn: Turn) -> Bool {
  turn.newcomer == newcomer
    and turn.player == game.player_to_move()
    and identical(turn.before, game.cupboard.shelves)
}

// What would happen if this were the next move.
pub fn Game.foresee(self, newcomer: Id) -> Turn? {
  claim (result is none) == (@turns.size == turn_count or @cupboard.shelves.holds(newcomer))
  claim if result is some(turn) { is_next_turn(self, newcomer, turn) }

  var trial = copy self
  if trial.play(newcomer) { trial.turns.pop() } else { none }
}

// The game as it would be after this move.
pub fn Game.after(self, newcomer: Id) -> Game {
  require not @is_over() and not @cupboard.shelves.holds(newcomer)
  claim result.turns.size == @turns.size + 1
  claim is_next_turn(self, newcomer, result.turns[@turns.size])
  claim every i in 0..@turns.size { identical(result.turns[i], @turns[i]) }
  claim terminates
  claim never panics

  var next = copy self
  _ = next.play(newcomer)
  next
}

pub fn Game.moves(self) -> List<Id> {
  claim result.size == @turns.size and every at, turn in @turns { result[at] == turn.newcomer }

  @turns.map(turn => turn.newcomer)
}

pub spec fn Game.opening(self) -> Shelves {
  if @turns.is_empty() { @cupboard.shelves } else { @turns[0].before }
}

// This is none while the scores are level.
pub fn Game.leader(self) -> Player? {
  spec lead = @cupboard.shelves.score(:first) - @cupboard.shelves.score(:second)
  claim (result == :first) == (lead > 0) and (result == :second) == (lead < 0)

  shelves = @cupboard.shelves
  Player.all.first_where(player => shelves.score(player) > shelves.score(player.other()))
}

// Plays the moves in order, and stops at the first that isn't allowed.
pub fn replay(take cupboard: Cupboard, moves: [Id]) -> Game {
  claim identical(result.opening(), old cupboard.shelves)
  claim result.turns.size <= moves.size
    and every at, turn in result.turns { turn.newcomer == moves[at] }
  claim if moves.get(result.turns.size) is some(refused) {
    result.is_over() or result.cupboard.shelves.holds(refused)
  }

  var game = Game(cupboard)
  for at, newcomer in moves {
    invariant game.turns.size == at and every i, turn in game.turns { turn.newcomer == moves[i] }

    if not game.play(newcomer) { break }
  }

  game
}

// A turn can only go one way, so a spoiler always comes true.
pub proof fn a_move_decides_its_turn(one: Turn, other: Turn) {
  require identical(one.before, other.before)
  require one.newcomer == other.newcomer and one.player == other.player
  claim identical(one, other)

  spec start = with_newcomer(one.before, one.newcomer, one.player)
  whole_chains_agree(start, one.newcomer, one.chain, other.chain)
}

// So replaying a game's moves gives that game again, as a reload needs. Replaying only the first
// of them gives the game as it was then, as Undo needs.
pub proof fn the_moves_decide_the_game(game: Game, again: Game, count: Int) {
  require identical(game.opening(), again.opening())
  require 0 <= count <= game.turns.size and count <= again.turns.size
  require every at in 0..count { game.turns[at].newcomer == again.turns[at].newcomer }
  claim every at in 0..count { identical(game.turns[at], again.turns[at]) }

  if count > 0 {
    the_moves_decide_the_game(game, again, count - 1)
    a_move_decides_its_turn(game.turns[count - 1], again.turns[count - 1])
  }
}

// Each turn takes one piece, so a drawer that starts with ten lasts the whole game.
pub proof fn the_drawer_lasts(game: Game) {
  require game.opening().spare_count() >= turn_count
  claim game.is_over() or not game.cupboard.shelves.is_drawer_empty()

  if not game.turns.is_empty() { each_turn_takes_one(game, game.turns.size - 1) }
}

proof fn each_turn_takes_one(game: Game, at: Int) {
  require 0 <= at < game.turns.size
  claim game.turns[at].after.spare_count() == game.opening().spare_count() - (at + 1)

  if at > 0 { each_turn_takes_one(game, at - 1) }
}
