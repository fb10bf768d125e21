// What each choice in a finished game was worth, and what would have been better.
import ./cupboard { Cupboard }
import ./game { Game, replay, turn_count }
import ./margins {
  final_lead_in, is_best, is_persons_turn, lead_of, margin_of, may_add,
  the_best_move_keeps_the_outcome,
}
import ./pieces { Id, cast_size }
import ./rival { Rival }
import ./shelves { Player }
import ./solver { Solver }

pub data Pick { piece: Id, margin: Int }

// An episode that a person chose. `ending` is the whole game as it goes if they add the best piece.
pub data Choice { episode: Int, player: Player, played: Pick, best: Pick, ending: Game }

pub fn Choice.was_best(self) -> Bool { @played.margin == @best.margin }

pub fn review(start: Cupboard, rival: Rival?, moves: [Id]) -> List<Choice> {
  // There's a row for every episode with a friend, and for every other one with a rival.
  spec stride = if rival is none { 1 } else { 2 }
  claim result.size == moves.size.ceil_div(stride)
  claim every row, choice in result {
    choice.episode == row * stride + 1
      and choice.played.piece == moves[row * stride]
      and tells_the_truth(choice, replay(start, moves[..row * stride]), rival)
  }

  var solver = Solver(start, rival), choices = List<Choice>()
  for at, piece in moves {
    invariant solver.rival == rival and choices.size == at.ceil_div(stride)

    game = replay(start, moves[..at])
    if game.turns.size < at { panic("those moves aren't a game") }
    if rival is none or game.player_to_move() == :first {
      choices.push(second_guess(edit solver, game, piece))
    }
  }

  choices
}

// `game` is how things stood just before the choice.
spec fn tells_the_truth(choice: Choice, game: Game, rival: Rival?) -> Bool {
  opaque
  Choice { player, played, best, ending, .. } = choice
  player == game.player_to_move()
    and has_its_margin(played, game, rival)
    and has_its_margin(best, game, rival)
    and is_best(best.piece, game, rival)
    and (if is_best(played.piece, game, rival) {
      best == played
    } else {
      is_first_best(best.piece, game, rival)
    })
    and is_dreamed_from(game.after(best.piece), ending, rival)
    and lead_of(player, ending) == best.margin
}

spec fn has_its_margin(pick: Pick, game: Game, rival: Rival?) -> Bool {
  may_add(game, rival, pick.piece) and pick.margin == margin_of(pick.piece, game, rival)
}

spec fn is_first_best(piece: Id, game: Game, rival: Rival?) -> Bool {
  is_best(piece, game, rival) and every earlier: Id {
    if earlier < piece and may_add(game, rival, earlier) {
      margin_of(earlier, game, rival) < margin_of(piece, game, rival)
    }
  }
}

// The ending goes on from the game to episode 10, with people adding their best pieces, and a rival
// its own choice.
spec fn is_dreamed_from(game: Game, ending: Game, rival: Rival?) -> Bool {
  decreases turn_count - game.turns.size

  if game.is_over() { return identical(ending, game) }
  any id: Id {
    may_add(game, rival, id)
      and (not is_persons_turn(game, rival) or is_first_best(id, game, rival))
      and is_dreamed_from(game.after(id), ending, rival)
  }
}

fn second_guess(edit solver: Solver, game: Game, piece: Id) -> Choice {
  proved require is_persons_turn(game, solver.rival)
  require not game.is_over() and not game.cupboard.shelves.holds(piece)
  claim solver.rival == old solver.rival and tells_the_truth(result, game, solver.rival)
  claim result.episode == game.turns.size + 1 and result.played.piece == piece

  played = Pick { piece, margin: solver.margin(game, piece) }
  top = best_pick(edit solver, game)
  best = if played.margin == top.margin { played } else { top }
  ending = play_out(edit solver, game.after(best.piece))
  Choice { episode: game.turns.size + 1, player: game.player_to_move(), played, best, ending }
}

// The cast is in alphabetical order, so a tie goes to the earlier name.
fn best_pick(edit solver: Solver, game: Game) -> Pick {
  proved require is_persons_turn(game, solver.rival) and not game.is_over()
  claim solver.rival == old solver.rival
  claim has_its_margin(result, game, solver.rival)
    and is_first_best(result.piece, game, solver.rival)

  var best: Pick? = none
  for piece in 0..cast_size {
    invariant if best is some(pick) {
      pick.piece < piece and has_its_margin(pick, game, solver.rival)
    }

    invariant every id: Id {
      if id < piece and not game.cupboard.shelves.holds(id) {
        best is some(pick) and (margin_of(id, game, solver.rival), pick.piece) <= (pick.margin, id)
      }
    }

    if game.cupboard.shelves.holds(piece) { continue }
    margin = solver.margin(game, piece)
    if best is some(earlier) and earlier.margin >= margin { continue }
    best = Pick { piece, margin }
  }

  best else panic("the drawer is empty")
}

// These turns are a real Game's, and the real rival takes its own.
fn play_out(edit solver: Solver, game: Game) -> Game {
  claim solver.rival == old solver.rival and is_dreamed_from(game, result, solver.rival)
  claim lead_of(:first, result) == final_lead_in(game, solver.rival)

  if game.is_over() { return game }
  piece = if game.player_to_move() == :second and solver.rival is some(rival) {
    rival.choose(game) else panic("the drawer is empty")
  } else {
    best_pick(edit solver, game).piece
  }

  proof the_best_move_keeps_the_outcome(game, solver.rival)
  play_out(edit solver, game.after(piece))
}

// What a person is told above the rows.
pub type Moral =
  | won(best_choices: Int)
  | could_have_won(episode: Int)
  | could_have_drawn(episode: Int)
  | could_only_draw
  | could_only_lose

pub fn moral_for(player: Player, winner: Player?, choices: [Choice]) -> Moral {
  claim (result is :won(_)) == (winner == player)
  claim match result {
    :won(count) =>
      count == choices.count(it => it.player == player and it.played.margin == it.best.margin)
    :could_have_won(episode) => is_last_chance(episode, choices, player, 1)
    :could_have_drawn(episode) => winner is not none
      and never_had(choices, player, 1)
      and is_last_chance(episode, choices, player, 0)
    :could_only_draw => winner is none and never_had(choices, player, 1)
    :could_only_lose => winner is not none and never_had(choices, player, 0)
  }

  if winner == player {
    return :won(choices.count(it => it.player == player and it.was_best()))
  }

  if choices.last_where(it => it.player == player and it.best.margin > 0) is some(chance) {
    return :could_have_won(chance.episode)
  }

  if winner is none { return :could_only_draw }
  if choices.last_where(it => it.player == player and it.best.margin == 0) is some(chance) {
    return :could_have_drawn(chance.episode)
  }

  :could_only_lose
}

spec fn never_had(choices: [Choice], player: Player, margin: Int) -> Bool {
  every choice in choices { choice.player != player or choice.best.margin < margin }
}

spec fn is_last_chance(episode: Int, choices: [Choice], player: Player, margin: Int) -> Bool {
  any at, choice in choices {
    choice.episode == episode
      and choice.player == player
      and choice.best.margin >= margin
      and never_had(choices[at + 1..], player, margin)
  }
}

pub fn Moral.last_chance(self) -> Int? {
  match self {
    :could_have_won(episode) | :could_have_drawn(episode) => episode
    else => none
  }
}
