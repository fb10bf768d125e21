// What each choice in a finished game was worth, and what would have been better.
import ./cupboard { Cupboard }
import ./game { Game, replay }
import ./pieces { Id }
import ./rival { Rival }
import ./shelves { Player }
import ./solver { Solver }

pub data Pick { piece: Id, margin: Int }

// An episode that a person chose. `ending` is the whole game as it goes if they add the best piece.
pub data Choice { episode: Int, player: Player, played: Pick, best: Pick, ending: Game }

pub fn Choice.was_best(self) -> Bool { @played.margin == @best.margin }

pub fn review(start: Cupboard, rival: Rival?, moves: [Id]) -> List<Choice> {
  var solver = Solver(start, rival), choices = List<Choice>()
  for at, piece in moves {
    game = replay(start, moves[..at])
    if rival is none or game.player_to_move() == :first {
      choices.push(second_guess(edit solver, game, piece))
    }
  }

  choices
}

fn second_guess(edit solver: Solver, game: Game, piece: Id) -> Choice {
  played = Pick { piece, margin: solver.margin(game, piece) }
  top = best_pick(edit solver, game)
  best = if played.margin == top.margin { played } else { top }
  ending = play_out(edit solver, game, best.piece)
  Choice { episode: game.turns.size + 1, player: game.player_to_move(), played, best, ending }
}

// The cast is in alphabetical order, so a tie goes to the earlier name.
fn best_pick(edit solver: Solver, game: Game) -> Pick {
  var best: Pick? = none
  for piece in game.cupboard.shelves.drawer() {
    margin = solver.margin(game, piece)
    if best is some(earlier) and earlier.margin >= margin { continue }
    best = Pick { piece, margin }
  }

  best else panic("the drawer is empty")
}

// These turns are a real Game's, and the real rival takes its own.
fn play_out(edit solver: Solver, take game: Game, opener: Id) -> Game {
  _ = game.play(opener)
  while not game.is_over() {
    piece = if game.player_to_move() == :second and solver.rival is some(rival) {
      rival.choose(game) else panic("the drawer is empty")
    } else {
      best_pick(edit solver, game).piece
    }

    _ = game.play(piece)
  }

  game
}

// What a person is told above the rows.
pub type Moral =
  | won(best_choices: Int)
  | could_have_won(episode: Int)
  | could_have_drawn(episode: Int)
  | could_only_draw
  | could_only_lose

pub fn moral_for(player: Player, winner: Player?, choices: [Choice]) -> Moral {
  if winner == player {
    return :won(choices.count(it => it.player == player and it.was_best()))
  }

  if choices.last_where(it => it.player == player and it.best.margin > 0) is some(chance) {
    return :could_have_won(chance.episode)
  }

  if winner is none { return :could_only_draw }
  if choices.last_where(it => it.player == player and it.best.margin == 0) is some(chance) {
    return :could_have_drawn(chance.episode)
  }

  :could_only_lose
}

pub fn Moral.last_chance(self) -> Int? {
  match self {
    :could_have_won(episode) | :could_have_drawn(episode) => episode
    else => none
  }
}
