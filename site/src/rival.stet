// How the page picks its newcomer.
import json { Json }
import ./cupboard { Cupboard, Link, is_settled }
import ./game { Game, turn_count }
import ./pieces { Id }
import ./shelves { Player, Shelves }

// A rival that's only spiteful tries to lower your score, and doesn't care about its own.
pub table Rival | title: Str     | turns_ahead: Int | is_only_spiteful: Bool {
  kevin         | "Kevin"        | 1                | true
  marge         | "Aunt Marge"   | 2                | false
  landlady      | "The Landlady" | 4                | false
}

pub Rival is Json

// What the rival thinks of one piece in the drawer. `breakups` counts only those that involve the
// other player's household.
pub data Appraisal { newcomer: Id, value: Int, breakups: Int }

pub fn Rival.choose(self, game: Game) -> Id? {
  // The game never stalls on the rival's turn.
  claim terminates
  claim never panics except ["deep recursion"]  // It goes one call deeper for each turn ahead.
  claim (result is none) == (game.is_over() or game.cupboard.shelves.is_drawer_empty())
  claim if result is some(choice) { not game.cupboard.shelves.holds(choice) }

  best_of(@appraise_drawer(game))?.newcomer
}

// Between equally good newcomers, it picks the one that breaks up more of the other household.
fn best_of(appraisals: [Appraisal]) -> Appraisal? {
  claim (result is none) == appraisals.is_empty()
  claim if result is some(best) {
    appraisals.has(best) and every other in appraisals {
      other.value < best.value or (other.value == best.value and other.breakups <= best.breakups)
    }
  }

  appraisals.max_by(it => (it.value, it.breakups))
}

fn Rival.appraise_drawer(self, game: Game) -> List<Appraisal> {
  if game.is_over() { return [] }
  me = game.player_to_move()
  turns = min(@turns_ahead, turn_count - game.turns.size)
  game.cupboard.shelves.drawer().map(newcomer => {
    var cupboard = copy game.cupboard
    chain = cupboard.introduce(newcomer, me)
    Appraisal {
      newcomer,
      value: @outlook(cupboard, me, me.other(), turns - 1),
      breakups: chain.count(link => breaks_up(link, game.cupboard.shelves, me.other())),
    }
  })
}

// A couple that only formed during this chain doesn't count.
fn breaks_up(link: Link, before: Shelves, household: Player) -> Bool {
  jilted = link.jilted else return false
  before.partners[link.found] == jilted
    and (before.owners[jilted] == household or before.owners[link.found] == household)
}

// The best that the rival can be sure of after some more turns, by minimax.
fn Rival.outlook(self, cupboard: Cupboard, me: Player, mover: Player, turns: Int) -> Int {
  if turns <= 0 { return @judge(cupboard.shelves, me) }
  values = cupboard.shelves.drawer().map(newcomer => {
    var next = copy cupboard
    _ = next.introduce(newcomer, mover)
    @outlook(next, me, mover.other(), turns - 1)
  })

  best = if mover == me { values.max() } else { values.min() }
  best else @judge(cupboard.shelves, me)
}

// This is the only place where a rival looks at the scores, and it can't be reached in the middle
// of a chain.
fn Rival.judge(self, shelves: Shelves, me: Player) -> Int {
  proved require is_settled(shelves)

  own = if @is_only_spiteful { 0 } else { shelves.score(me) }
  own - shelves.score(me.other())
}
