// Stocks the cupboard and the drawer for a new game. The same number always gives the same deal.
import random { Rng }
import ./cupboard { Cupboard }
import ./pieces { Cast, Color, Feature, Kind, Piece, PieceSize, Shape, Taste, cast_size, everyone }
import ./shelves { Player }

pub const deal_count = 9999

pub type DealNumber = Int where 1 <= it <= deal_count, "Choose a number from 1 to 9999."

// Every deal has these, in the order of its cast.
pub const names: List<Text> = [
  "Ada", "Boris", "Clyde", "Dot", "Edna", "Fern", "Gus", "Hugo", "Ingrid", "Jarvis",
  "Khalid", "Lottie", "Midge", "Norma", "Otis", "Pearl", "Rita", "Stew", "Topher", "Tubitha",
]

// Each player starts with this many lids in the cupboard, and as many tubs.
const starting_lids = 2

// Most random deals are lopsided or quiet, so this many are tried.
const auditions = 250
const rehearsals = 4

// Of the deals that start with the closest scores, this picks the one with the most breakups.
pub fn deal(number: DealNumber) -> Cupboard {
  var rng = random.new(number)
  var candidates = List.filled_by(auditions, _ => random_cupboard(edit rng))
  closest = candidates.map(head_start).min() else panic("there are no deals")
  candidates.retain(candidate => head_start(candidate) == closest)
  rated = candidates.map(candidate => (candidate, drama(candidate, edit rng)))
  (best, _) = rated.max_by(((_, breakups)) => breakups) else panic("there are no deals")
  best
}

fn head_start(cupboard: Cupboard) -> Int {
  (cupboard.shelves.score(:first) - cupboard.shelves.score(:second)).abs()
}

// Counts the breakups when the whole drawer is tipped in, in a few different orders.
fn drama(start: Cupboard, edit rng: Rng) -> Int {
  var breakups = 0
  for _ in 0..rehearsals {
    var cupboard = copy start
    for newcomer in rng.sample(start.shelves.drawer(), cast_size) {
      breakups += cupboard.introduce(newcomer, :first).count(step => step.jilted is not none)
    }
  }

  breakups
}

fn random_cupboard(edit rng: Rng) -> Cupboard {
  var cupboard = Cupboard(random_cast(edit rng))
  for kind in Kind.all {
    of_kind = everyone.filter(id => cupboard.shelves.kind(id) == kind)
    for at, id in rng.sample(of_kind, 2 * starting_lids) {
      _ = cupboard.introduce(id, Player.all[at % 2])
    }
  }

  cupboard
}

// No two pieces have the same size, shape and color, so nobody's real lid is in this kitchen.
fn random_cast(edit rng: Rng) -> Cast {
  var pieces = List<Piece>()
  for at, (size, shape, color) in rng.sample(all_looks, cast_size) {
    cares = rng.sample(Feature.all, 2)
    taste = Taste { first: cares[0], second: cares[1] }
    pieces.push(Piece { name: names[at], kind: Kind.all[at % 2], size, shape, color, taste })
  }

  Cast { pieces }
}

const all_looks: List<(PieceSize, Shape, Color)> = PieceSize.all.flat_map(
  size => Shape.all.flat_map(shape => Color.all.map(color => (size, shape, color)))
)
