// What a margin means, in terms of real games and the real rival. None of this ever runs.
import ./game { Game, turn_count }
import ./pieces { Id }
import ./rival { Rival }
import ./shelves { Player }

// The player's hearts, less the other household's.
pub spec fn lead_of(player: Player, game: Game) -> Int {
  game.cupboard.shelves.score(player) - game.cupboard.shelves.score(player.other())
}

// A rival is the second player. With none, both players are people.
pub spec fn is_persons_turn(game: Game, rival: Rival?) -> Bool {
  rival is none or game.player_to_move() == :first
}

// A person may add any piece from the drawer, but a rival adds the one that it really would.
pub spec fn may_add(game: Game, rival: Rival?, piece: Id) -> Bool {
  not game.is_over()
    and not game.cupboard.shelves.holds(piece)
    and (is_persons_turn(game, rival) or rival?.choose(game) == piece)
}

pub spec fn is_finished(game: Game) -> Bool {
  game.is_over() or game.cupboard.shelves.is_drawer_empty()
}

// Whether the player has a way to finish at least `goal` ahead, whatever the other may add.
pub spec fn can_force(player: Player, game: Game, rival: Rival?, goal: Int) -> Bool {
  decreases turn_count - game.turns.size

  if is_finished(game) { return lead_of(player, game) >= goal }
  if game.player_to_move() == player {
    any id: Id {
      may_add(game, rival, id) and can_force(player, game.after(id), rival, goal)
    }
  } else {
    every id: Id {
      not may_add(game, rival, id) or can_force(player, game.after(id), rival, goal)
    }
  }
}

pub spec fn final_lead_in(game: Game, rival: Rival?) -> Int {
  minimax(game, rival, turn_count - game.turns.size)
}

// The first player's lead after so many turns, if the people play as well as they can.
pub spec fn minimax(game: Game, rival: Rival?, turns: Int) -> Int {
  if turns <= 0 or is_finished(game) { return lead_of(:first, game) }
  if game.player_to_move() == :second and rival is some(opponent) {
    choice = opponent.choose(game) else return lead_of(:first, game)
    return minimax(game.after(choice), rival, turns - 1)
  }

  leads = game.cupboard.shelves.drawer().map(id => minimax(game.after(id), rival, turns - 1))
  best = if game.player_to_move() == :first { leads.max() } else { leads.min() }
  best else lead_of(:first, game)
}

pub spec fn outcome_for(player: Player, game: Game, rival: Rival?) -> Int {
  if player == :first { final_lead_in(game, rival) } else { -final_lead_in(game, rival) }
}

pub spec fn margin_of(piece: Id, game: Game, rival: Rival?) -> Int {
  outcome_for(game.player_to_move(), game.after(piece), rival)
}

// No move does better for the mover than the game's outcome, and some move does that well.
pub proof fn the_best_move_keeps_the_outcome(game: Game, rival: Rival?) {
  spec outcome = outcome_for(game.player_to_move(), game, rival)

  require not is_finished(game)

  claim every id: Id {
    not may_add(game, rival, id) or margin_of(id, game, rival) <= outcome
  }

  claim any id: Id {
    may_add(game, rival, id) and margin_of(id, game, rival) == outcome
  }

  spec turns = turn_count - game.turns.size
  spec spares = game.cupboard.shelves.drawer()
  if is_persons_turn(game, rival) {
    spec leads = spares.map(id => minimax(game.after(id), rival, turns - 1))
    spec best = if game.player_to_move() == :first { leads.max() } else { leads.min() }
    prove best == final_lead_in(game, rival)
    prove every i in 0..spares.size {
      may_add(game, rival, spares[i]) and leads[i] == final_lead_in(game.after(spares[i]), rival)
    }

    prove every i in 0..spares.size { margin_of(spares[i], game, rival) <= outcome }
    prove any i in 0..spares.size { margin_of(spares[i], game, rival) == outcome }
  } else if rival?.choose(game) is some(choice) {
    prove final_lead_in(game, rival) == final_lead_in(game.after(choice), rival)
    prove may_add(game, rival, choice) and margin_of(choice, game, rival) == outcome
  }
}

// A player can make sure of the outcome, and no way of playing is sure of more.
pub proof fn outcomes_are_exact(player: Player, game: Game, rival: Rival?, goal: Int) {
  decreases turn_count - game.turns.size
  claim can_force(player, game, rival, goal) == (goal <= outcome_for(player, game, rival))

  if not is_finished(game) {
    the_best_move_keeps_the_outcome(game, rival)
    prove every id: Id {
      if may_add(game, rival, id) {
        can_force(player, game.after(id), rival, goal)
          == (goal <= outcome_for(player, game.after(id), rival))
      }
    } by {
      outcomes_are_exact(player, game.after(id), rival, goal)
    }
  }
}

pub spec fn is_best(piece: Id, game: Game, rival: Rival?) -> Bool {
  may_add(game, rival, piece) and every other: Id {
    not may_add(game, rival, other)
      or margin_of(other, game, rival) <= margin_of(piece, game, rival)
  }
}

// Whether the player finishes at least `goal` ahead by always adding a best piece, whichever of
// them that is, and whatever the other may add.
pub spec fn best_pieces_reach(player: Player, game: Game, rival: Rival?, goal: Int) -> Bool {
  decreases turn_count - game.turns.size

  if is_finished(game) { return lead_of(player, game) >= goal }
  every id: Id {
    if may_add(game, rival, id) and (game.player_to_move() != player or is_best(id, game, rival)) {
      best_pieces_reach(player, game.after(id), rival, goal)
    }
  }
}

// Nobody who takes Hindsight's advice is let down, even by a friend who doesn't.
pub proof fn advice_never_lets_you_down(player: Player, game: Game, rival: Rival?, goal: Int) {
  require goal <= outcome_for(player, game, rival)
  decreases turn_count - game.turns.size
  claim best_pieces_reach(player, game, rival, goal)

  if not is_finished(game) {
    the_best_move_keeps_the_outcome(game, rival)
    prove every id: Id {
      if may_add(game, rival, id)
          and (game.player_to_move() != player or is_best(id, game, rival)) {
        best_pieces_reach(player, game.after(id), rival, goal)
      }
    } by {
      advice_never_lets_you_down(player, game.after(id), rival, goal)
    }
  }
}
