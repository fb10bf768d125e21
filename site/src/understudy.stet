// A rival's choice, read from an atlas. Hindsight asks for 30,000 of them, which would take the
// Landlady herself several seconds.
import ./atlas { Atlas, Position, reads_true, roads_run_true }
import ./cupboard { Cupboard, Step, follows_the_rules, is_settled, played_out, with_newcomer }
import ./game { Game, turn_count }
import ./pieces { Id }
import ./rival { Appraisal, Rival, after_adding, best_of, breaks_up }
import ./shelves { Player }

pub fn choice_of(rival: Rival, atlas: Atlas, at: Position, me: Player, turns_left: Int) -> Id? {
  proved require atlas.has(at) and 0 < turns_left <= turn_count
  claim if result is some(choice) { atlas.offers(at, choice) }

  // It's the very choice that the rival would make, tie-breaks and all.
  claim every game: Game {
    if is_at(game, atlas, at, me, turns_left) { result == rival.choose(game) }
  }

  appraisals = atlas.drawer(at).map(id => appraise(rival, atlas, at, me, turns_left, id))
  prove every game: Game {
    if is_at(game, atlas, at, me, turns_left) { identical(appraisals, rival.appraise_drawer(game)) }
  } by {
    reads_true(atlas, at, game.cupboard.shelves)
    prove identical(
      rival.appraise_drawer(game),
      game.cupboard.shelves.drawer().map(id => rival.appraise(game, id)),
    )
    prove every i in 0..appraisals.size {
      identical(appraisals[i], rival.appraise(game, atlas.drawer(at)[i]))
    }
  }

  best_of(appraisals)?.newcomer
}

spec fn is_at(game: Game, atlas: Atlas, at: Position, me: Player, turns_left: Int) -> Bool {
  atlas.shows(at, game.cupboard.shelves)
    and game.player_to_move() == me
    and game.turns.size + turns_left == turn_count
}

fn appraise(
  rival: Rival,
  atlas: Atlas,
  at: Position,
  me: Player,
  turns_left: Int,
  newcomer: Id,
) -> Appraisal {
  proved require atlas.offers(at, newcomer) and 0 < turns_left <= turn_count
  claim result.newcomer == newcomer
  claim every game: Game {
    if is_at(game, atlas, at, me, turns_left) { identical(result, rival.appraise(game, newcomer)) }
  }

  turns = min(rival.turns_ahead, turns_left)
  before = atlas.shelves(at)
  value = outlook(rival, atlas, atlas.after(at, newcomer, me), me, me.other(), turns - 1)
  breakups = atlas.chain(at, newcomer).count(step => breaks_up(step, before, me.other()))
  prove every game: Game {
    if is_at(game, atlas, at, me, turns_left) {
      identical(Appraisal { newcomer, value, breakups }, rival.appraise(game, newcomer))
    }
  } by {
    reads_true(atlas, at, game.cupboard.shelves)
    keeps_in_step(atlas, at, game.cupboard, newcomer, me)
    prove every chain: List<Step> {
      if follows_the_rules(with_newcomer(before, newcomer, me), newcomer, chain)
          and is_settled(played_out(with_newcomer(before, newcomer, me), chain)) {
        identical(atlas.chain(at, newcomer), chain)
      }
    } by {
      roads_run_true(atlas, at, before, newcomer, me, chain)
    }
  }

  Appraisal { newcomer, value, breakups }
}

fn outlook(rival: Rival, atlas: Atlas, at: Position, me: Player, mover: Player, turns: Int) -> Int {
  proved require atlas.has(at) and 0 <= turns <= turn_count
  claim every cupboard: Cupboard {
    if atlas.shows(at, cupboard.shelves) { result == rival.outlook(cupboard, me, mover, turns) }
  }

  if turns <= 0 { return judge(rival, atlas, at, me) }
  values = atlas.drawer(at).map(newcomer => {
    outlook(rival, atlas, atlas.after(at, newcomer, mover), me, mover.other(), turns - 1)
  })

  best = if mover == me { values.max() } else { values.min() }
  prove every cupboard: Cupboard {
    if atlas.shows(at, cupboard.shelves) {
      rival.outlook(cupboard, me, mover, turns) == (best else rival.judge(cupboard.shelves, me))
    }
  } by {
    spec spares = cupboard.shelves.drawer()
    reads_true(atlas, at, cupboard.shelves)
    prove every i in 0..spares.size {
      values[i]
        == rival.outlook(after_adding(cupboard, spares[i], mover), me, mover.other(), turns - 1)
    } by {
      keeps_in_step(atlas, at, cupboard, spares[i], mover)
    }
  }

  best else judge(rival, atlas, at, me)
}

fn judge(rival: Rival, atlas: Atlas, at: Position, me: Player) -> Int {
  proved require atlas.has(at)
  claim every cupboard: Cupboard {
    if atlas.shows(at, cupboard.shelves) { result == rival.judge(cupboard.shelves, me) }
  } by {
    reads_true(atlas, at, cupboard.shelves)
  }

  own = if rival.is_only_spiteful { 0 } else { atlas.score(at, me) }
  own - atlas.score(at, me.other())
}

proof fn keeps_in_step(
  atlas: Atlas,
  at: Position,
  cupboard: Cupboard,
  newcomer: Id,
  player: Player,
) {
  spec after = after_adding(cupboard, newcomer, player).shelves

  require atlas.shows(at, cupboard.shelves) and not cupboard.shelves.holds(newcomer)

  claim atlas.shows(atlas.after(at, newcomer, player), after)

  spec start = with_newcomer(cupboard.shelves, newcomer, player)
  prove every chain: List<Step> {
    if follows_the_rules(start, newcomer, chain) and identical(after, played_out(start, chain)) {
      atlas.shows(atlas.after(at, newcomer, player), after)
    }
  } by {
    roads_run_true(atlas, at, cupboard.shelves, newcomer, player, chain)
  }
}
