// How a game ends if its people play as well as they can, by trying every way.
import ./atlas { Atlas, Position, reads_true, roads_run_true }
import ./cupboard { Cupboard }
import ./game { Game, turn_count }
import ./margins { final_lead_in, lead_of, margin_of, minimax }
import ./pieces { Id }
import ./rival { Rival }
import ./shelves { Player }
import ./understudy { choice_of }

// A rival is the second player. With none, both players are people.
pub type Solver { atlas: Atlas, pub readonly rival: Rival?, leads: Map<Situation, Int> }
  claim are_true_leads(@atlas, @rival, @leads)

type Situation { at: Position, turns_left: Int }

fn Situation.mover(self) -> Player {
  if @turns_left % 2 == 0 { :first } else { :second }
}

fn Situation.after(self, atlas: Atlas, newcomer: Id) -> Situation {
  proved require atlas.offers(@at, newcomer) and @turns_left > 0

  Situation { at: atlas.after(@at, newcomer, @mover()), turns_left: @turns_left - 1 }
}

pub fn Solver.new(start: Cupboard, rival: Rival?) -> Solver {
  claim result.rival == rival

  Solver { atlas: Atlas(start), rival, leads: Map() }
}

// The final hearts of whoever is to move, less the other household's, if they add this piece.
pub fn Solver.margin(edit self, game: Game, newcomer: Id) -> Int {
  require not game.is_over() and not game.cupboard.shelves.holds(newcomer)
  claim result == margin_of(newcomer, game, @rival) and @rival == old @rival

  at = @atlas.locate(game.cupboard) else panic("that game is in another cupboard")
  now = Situation { at, turns_left: turn_count - game.turns.size }
  proof keeps_in_step(@atlas, now, game, newcomer)
  lead = final_lead(@atlas, @rival, now.after(@atlas, newcomer), edit @leads)
  if game.player_to_move() == :first { lead } else { -lead }
}

// The first player's lead at the end. Many orders of play meet, so each answer is kept in `leads`.
fn final_lead(atlas: Atlas, rival: Rival?, now: Situation, edit leads: Map<Situation, Int>) -> Int {
  proved require atlas.has(now.at) and 0 <= now.turns_left <= turn_count
  proved require are_true_leads(atlas, rival, leads)
  claim is_true_lead(atlas, rival, now, result) and are_true_leads(atlas, rival, leads)

  if now.turns_left == 0 { return lead_at(atlas, now.at) }
  if leads.get(now) is some(known) { return known }

  pieces = candidates(atlas, rival, now)
  var endings = List<Int>()
  for done, newcomer in pieces {
    invariant endings.size == done and are_true_leads(atlas, rival, leads)
    invariant every i in 0..done {
      is_true_lead(atlas, rival, now.after(atlas, pieces[i]), endings[i])
    }

    endings.push(final_lead(atlas, rival, now.after(atlas, newcomer), edit leads))
  }

  best = if now.mover() == :first { endings.max() } else { endings.min() }
  lead = best else lead_at(atlas, now.at)
  prove every game: Game {
    if now.stands_for(game, atlas) { lead == final_lead_in(game, rival) }
  } by {
    prove every i in 0..pieces.size {
      endings[i] == final_lead_in(game.after(pieces[i]), rival)
    } by {
      keeps_in_step(atlas, now, game, pieces[i])
    }

    prove identical(
      endings,
      pieces.map(id => minimax(game.after(id), rival, turn_count - game.turns.size - 1)),
    )
  }

  leads[now] = lead
  lead
}

// A person might add any piece, but a rival has just one in mind.
fn candidates(atlas: Atlas, rival: Rival?, now: Situation) -> List<Id> {
  proved require atlas.has(now.at) and 0 < now.turns_left <= turn_count
  claim every id in result { atlas.offers(now.at, id) }
  claim every game: Game {
    if now.stands_for(game, atlas) {
      if game.player_to_move() == :second and rival is some(opponent) {
        result.size <= 1 and result.first() == opponent.choose(game)
      } else {
        identical(result, game.cupboard.shelves.drawer())
      }
    }
  } by {
    reads_true(atlas, now.at, game.cupboard.shelves)
  }

  if now.mover() == :second and rival is some(opponent) {
    choice = choice_of(opponent, atlas, now.at, :second, now.turns_left) else return []
    return [choice]
  }

  atlas.drawer(now.at)
}

fn lead_at(atlas: Atlas, at: Position) -> Int {
  proved require atlas.has(at)
  claim every game: Game {
    if atlas.shows(at, game.cupboard.shelves) { result == lead_of(:first, game) }
  } by {
    reads_true(atlas, at, game.cupboard.shelves)
  }

  atlas.score(at, :first) - atlas.score(at, :second)
}

spec fn Situation.stands_for(self, game: Game, atlas: Atlas) -> Bool {
  atlas.shows(@at, game.cupboard.shelves) and game.turns.size + @turns_left == turn_count
}

spec fn is_true_lead(atlas: Atlas, rival: Rival?, now: Situation, lead: Int) -> Bool {
  every game: Game {
    if now.stands_for(game, atlas) { lead == final_lead_in(game, rival) }
  }
}

spec fn are_true_leads(atlas: Atlas, rival: Rival?, leads: Map<Situation, Int>) -> Bool {
  every situation, lead in leads { is_true_lead(atlas, rival, situation, lead) }
}

proof fn keeps_in_step(atlas: Atlas, now: Situation, game: Game, newcomer: Id) {
  require now.stands_for(game, atlas)
  require not game.is_over() and not game.cupboard.shelves.holds(newcomer)
  claim now.after(atlas, newcomer).stands_for(game.after(newcomer), atlas)

  spec turn = game.after(newcomer).turns[game.turns.size]
  roads_run_true(atlas, now.at, turn.before, newcomer, turn.player, turn.chain)
}
