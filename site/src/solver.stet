// How a game ends if its people play as well as they can, by trying every way.
import ./atlas { Atlas, Position }
import ./cupboard { Cupboard }
import ./game { Game, turn_count }
import ./pieces { Id }
import ./rival { Rival }
import ./shelves { Player }
import ./understudy { choice_of }

// A rival is the second player. With none, both players are people.
pub type Solver { atlas: Atlas, pub readonly rival: Rival?, leads: Map<Moment, Int> }

type Moment { at: Position, turns_left: Int }

fn Moment.mover(self) -> Player {
  if @turns_left % 2 == 0 { :first } else { :second }
}

fn Moment.after(self, atlas: Atlas, newcomer: Id) -> Moment {
  proved require atlas.offers(@at, newcomer) and @turns_left > 0

  Moment { at: atlas.after(@at, newcomer, @mover()), turns_left: @turns_left - 1 }
}

pub fn Solver.new(start: Cupboard, rival: Rival?) -> Solver {
  Solver { atlas: Atlas(start), rival, leads: Map() }
}

// The final hearts of whoever is to move, less the other household's, if they add this piece.
pub fn Solver.margin(edit self, game: Game, newcomer: Id) -> Int {
  require not game.is_over() and not game.cupboard.shelves.holds(newcomer)

  at = @atlas.locate(game.cupboard) else panic("that game is in another cupboard")
  now = Moment { at, turns_left: turn_count - game.turns.size }
  lead = final_lead(@atlas, @rival, now.after(@atlas, newcomer), edit @leads)
  if game.player_to_move() == :first { lead } else { -lead }
}

// The first player's lead at the end. Many orders of play meet, so each answer is kept in `leads`.
fn final_lead(atlas: Atlas, rival: Rival?, now: Moment, edit leads: Map<Moment, Int>) -> Int {
  proved require atlas.has(now.at) and 0 <= now.turns_left <= turn_count

  if now.turns_left <= 0 { return lead_at(atlas, now.at) }
  if leads.get(now) is some(known) { return known }

  var best: Int? = none
  for newcomer in candidates(atlas, rival, now) {
    lead = final_lead(atlas, rival, now.after(atlas, newcomer), edit leads)
    best = if now.mover() == :first { max(best else lead, lead) } else { min(best else lead, lead) }
  }

  lead = best else lead_at(atlas, now.at)
  leads[now] = lead
  lead
}

// A person might add any piece, but a rival has just one in mind.
fn candidates(atlas: Atlas, rival: Rival?, now: Moment) -> List<Id> {
  proved require atlas.has(now.at) and 0 < now.turns_left <= turn_count
  claim every id in result { atlas.offers(now.at, id) }

  if now.mover() == :second and rival is some(opponent) {
    choice = choice_of(opponent, atlas, now.at, :second, now.turns_left) else return []
    return [choice]
  }

  atlas.drawer(now.at)
}

fn lead_at(atlas: Atlas, at: Position) -> Int {
  proved require atlas.has(at)

  atlas.score(at, :first) - atlas.score(at, :second)
}
