// The honors that are handed out when a game is over. They don't affect the score.
import ./game { Game }
import ./pieces { Id }

pub data Award { key title: Text, winner: Id, citation: Text }

pub fn awards(game: Game) -> List<Award> {
  [best_couple(game), homewrecker(game), most_dumped(game)].filter_map(award => award)
}

fn best_couple(game: Game) -> Award? {
  shelves = game.cupboard.shelves
  couples = shelves.residents(:lid).filter_map(id => (id, try shelves.partners[id]))
  (lid, tub) = try couples.max_by(((a, b)) => Int(shelves.hearts_of(a)) + shelves.hearts_of(b))
  hearts = Int(shelves.hearts_of(lid)) + shelves.hearts_of(tub)
  citation = "{shelves.name(lid)} and {shelves.name(tub)}, with {hearts} hearts"
  Award { title: "Tightest seal", winner: lid, citation }
}

fn homewrecker(game: Game) -> Award? {
  turn = try game.turns.filter(it => it.breakups() > 0).max_by(it => it.breakups())
  breakups = turn.breakups().with_noun("breakup", "breakups")
  citation = "{turn.newcomer_name()}, who set off {breakups}"
  Award { title: "Homewrecker", winner: turn.newcomer, citation }
}

fn most_dumped(game: Game) -> Award? {
  jilted = game.turns.flat_map(turn => turn.chain.filter_map(step => step.jilted))
  winner = try jilted.max_by(id => jilted.count(other => other == id))
  count = jilted.count(id => id == winner)
  times = if count == 1 { "once" } else { "{count} times" }
  citation = "{game.cupboard.shelves.name(winner)}, who was dumped {times}"
  Award { title: "Most left over", winner, citation }
}
