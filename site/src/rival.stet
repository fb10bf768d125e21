// How the page picks its newcomer.
import json { Json }
import ./cupboard { Cupboard, Step, follows_the_rules, is_settled, played_out, with_newcomer }
import ./game { Game, turn_count }
import ./pieces { Id }
import ./shelves { Player, Shelves }

// A rival that's only spiteful tries to lower your score, and doesn't care about its own.
pub table Rival | title: Str     | turns_ahead: Int | is_only_spiteful: Bool {
  kevin         | "Kevin"        | 1                | true
  marge         | "Aunt Marge"   | 2                | false
  landlady      | "The Landlady" | 4                | false
}

pub Rival is Json

// What the rival thinks of one piece in the drawer. `breakups` counts only those that involve the
// other player's household.
pub data Appraisal { newcomer: Id, value: Int, breakups: Int }

pub fn Rival.choose(self, game: Game) -> Id? {
  // The game never stalls on the rival's turn.
  claim terminates
  claim never panics except ["deep recursion"]  // It goes one call deeper for each turn ahead.
  claim (result is none) == (game.is_over() or game.cupboard.shelves.is_drawer_empty())
  claim if result is some(choice) { not game.cupboard.shelves.holds(choice) }

  // Whatever another piece in the drawer would make it sure of, its choice does too.
  claim if result is some(choice) {
    every other: Id {
      every goal: Int {
        if not game.cupboard.shelves.holds(other) and @secures(game, other, goal) {
          @secures(game, choice, goal)
        }
      }
    }
  }

  // It never reads a score in the middle of a chain, by any route.
  claim before Shelves.score(shelves, _) { is_settled(shelves) }

  best_of(@appraise_drawer(game))?.newcomer
}

spec fn Rival.secures(self, game: Game, newcomer: Id, goal: Int) -> Bool {
  me = game.player_to_move()
  horizon = match self {
    :kevin => 1
    :marge => 2
    :landlady => 4
  }

  turns = min(horizon, turn_count - game.turns.size)
  @can_force(after_adding(game.cupboard, newcomer, me), me, me.other(), turns - 1, goal)
}

// Whether the rival can reach its goal in so many turns, whatever the other player does.
spec fn Rival.can_force(
  self,
  cupboard: Cupboard,
  me: Player,
  mover: Player,
  turns: Int,
  goal: Int,
) -> Bool {
  shelves = cupboard.shelves
  if turns <= 0 or shelves.is_drawer_empty() {
    (mine, yours) = (shelves.score(me), shelves.score(me.other()))
    return if self == :kevin { -yours >= goal } else { mine - yours >= goal }
  }

  if mover == me {
    any id: Id {
      not shelves.holds(id)
        and @can_force(after_adding(cupboard, id, mover), me, mover.other(), turns - 1, goal)
    }
  } else {
    every id: Id {
      shelves.holds(id)
        or @can_force(after_adding(cupboard, id, mover), me, mover.other(), turns - 1, goal)
    }
  }
}

// Between equally good newcomers, it picks the one that breaks up more of the other household.
pub fn best_of(appraisals: [Appraisal]) -> Appraisal? {
  claim (result is none) == appraisals.is_empty()
  claim if result is some(best) {
    appraisals.has(best) and every other in appraisals {
      other.value < best.value or (other.value == best.value and other.breakups <= best.breakups)
    }
  }

  appraisals.max_by(it => (it.value, it.breakups))
}

pub fn Rival.appraise_drawer(self, game: Game) -> List<Appraisal> {
  claim every appraisal in result {
    every goal: Int {
      @secures(game, appraisal.newcomer, goal) == (goal <= appraisal.value)
    }
  }

  claim every id: Id {
    (any appraisal in result { appraisal.newcomer == id })
      == not (game.is_over() or game.cupboard.shelves.holds(id))
  }

  claim terminates
  claim never panics except ["deep recursion"]

  if game.is_over() { return [] }
  me = game.player_to_move()
  turns = min(@turns_ahead, turn_count - game.turns.size)
  prove every next: Cupboard {
    every goal: Int {
      @can_force(next, me, me.other(), turns - 1, goal)
        == (goal <= @outlook(next, me, me.other(), turns - 1))
    }
  } by {
    outlook_is_exact(self, next, me, me.other(), turns - 1, goal)
  }

  game.cupboard.shelves.drawer().map(newcomer => @appraise(game, newcomer))
}

pub fn Rival.appraise(self, game: Game, newcomer: Id) -> Appraisal {
  require not game.cupboard.shelves.holds(newcomer)
  claim terminates
  claim never panics except ["deep recursion"]

  me = game.player_to_move()
  turns = min(@turns_ahead, turn_count - game.turns.size)
  var cupboard = copy game.cupboard
  chain = cupboard.introduce(newcomer, me)
  Appraisal {
    newcomer,
    value: @outlook(cupboard, me, me.other(), turns - 1),
    breakups: chain.count(step => breaks_up(step, game.cupboard.shelves, me.other())),
  }
}

// A couple that only formed during this chain doesn't count.
pub fn breaks_up(step: Step, before: Shelves, household: Player) -> Bool {
  jilted = step.jilted else return false
  before.partners[step.found] == jilted
    and (before.owners[jilted] == household or before.owners[step.found] == household)
}

// The best that the rival can be sure of after some more turns, by minimax.
pub fn Rival.outlook(self, cupboard: Cupboard, me: Player, mover: Player, turns: Int) -> Int {
  claim terminates
  claim never panics except ["deep recursion"]

  if turns <= 0 { return @judge(cupboard.shelves, me) }
  values = cupboard.shelves.drawer().map(newcomer => {
    @outlook(after_adding(cupboard, newcomer, mover), me, mover.other(), turns - 1)
  })

  best = if mover == me { values.max() } else { values.min() }
  best else @judge(cupboard.shelves, me)
}

// Minimax gives the highest goal that the rival can force.
proof fn outlook_is_exact(
  rival: Rival,
  cupboard: Cupboard,
  me: Player,
  mover: Player,
  turns: Int,
  goal: Int,
) {
  require 0 <= turns <= turn_count
  claim rival.can_force(cupboard, me, mover, turns, goal)
    == (goal <= rival.outlook(cupboard, me, mover, turns))

  if turns > 0 {
    prove every id: Id {
      if not cupboard.shelves.holds(id) {
        rival.can_force(after_adding(cupboard, id, mover), me, mover.other(), turns - 1, goal)
          == (goal
            <= rival.outlook(after_adding(cupboard, id, mover), me, mover.other(), turns - 1))
      }
    } by {
      outlook_is_exact(rival, after_adding(cupboard, id, mover), me, mover.other(), turns - 1, goal)
    }
  }
}

pub fn after_adding(take cupboard: Cupboard, newcomer: Id, player: Player) -> Cupboard {
  require not cupboard.shelves.holds(newcomer)
  claim terminates
  claim never panics
  claim result.shelves.owners == with_newcomer(old cupboard.shelves, newcomer, player).owners

  // The rival's claims look ahead with this too, so it has to be the turn that the rules give.
  spec start = with_newcomer(old cupboard.shelves, newcomer, player)
  claim any chain: List<Step> {
    follows_the_rules(start, newcomer, chain)
      and identical(result.shelves, played_out(start, chain))
  }

  _ = cupboard.introduce(newcomer, player)
  cupboard
}

// This is the only place where a rival looks at the scores, and it can't be reached in the middle
// of a chain.
pub fn Rival.judge(self, shelves: Shelves, me: Player) -> Int {
  proved require is_settled(shelves)

  own = if @is_only_spiteful { 0 } else { shelves.score(me) }
  own - shelves.score(me.other())
}
