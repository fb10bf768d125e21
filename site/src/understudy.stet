// A rival's choice, read from an atlas. Hindsight asks for 30,000 of them, which would take the
// Landlady herself several seconds.
import ./atlas { Atlas, Position }
import ./pieces { Id }
import ./rival { Appraisal, Rival, best_of, breaks_up }
import ./shelves { Player }

pub fn choice_of(rival: Rival, atlas: Atlas, at: Position, me: Player, turns_left: Int) -> Id? {
  turns = min(rival.turns_ahead, turns_left)
  before = atlas.shelves(at)
  appraisals = atlas.drawer(at).map(newcomer => Appraisal {
    newcomer,
    value: outlook(rival, atlas, atlas.after(at, newcomer, me), me, me.other(), turns - 1),
    breakups: atlas.chain(at, newcomer).count(link => breaks_up(link, before, me.other())),
  })

  best_of(appraisals)?.newcomer
}

fn outlook(rival: Rival, atlas: Atlas, at: Position, me: Player, mover: Player, turns: Int) -> Int {
  if turns <= 0 { return judge(rival, atlas, at, me) }
  values = atlas.drawer(at).map(newcomer => {
    outlook(rival, atlas, atlas.after(at, newcomer, mover), me, mover.other(), turns - 1)
  })

  best = if mover == me { values.max() } else { values.min() }
  best else judge(rival, atlas, at, me)
}

fn judge(rival: Rival, atlas: Atlas, at: Position, me: Player) -> Int {
  own = if rival.is_only_spiteful { 0 } else { atlas.score(at, me) }
  own - atlas.score(at, me.other())
}
