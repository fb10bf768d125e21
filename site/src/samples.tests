// Small casts for tests whose answers are worked out by hand, and a game that many tests use.
import ./cupboard { Cupboard }
import ./deal { names }
import ./game { Game, Turn }
import ./pieces { Cast, Color, Feature, Id, Kind, Piece, PieceSize, Shape, Taste, cast_size }

// Reads a line such as "Ann small round red lid size shape", which ends with the piece's taste.
pub fn piece(line: Str) -> Piece { read_piece(line) else panic("that isn't a piece") }

fn read_piece(line: Str) -> Piece? {
  [name, size, shape, color, kind, first, second] = line.split(' ').list() else return none
  Piece {
    name,
    kind: try Kind.from_name(kind),
    size: try PieceSize.from_name(size),
    shape: try Shape.from_name(shape),
    color: try Color.from_name(color),
    taste: Taste { first: try Feature.from_name(first), second: try Feature.from_name(second) },
  }
}

// The rest of the cast is filled with spare lids.
pub fn cast_of(lines: [Str]) -> Cast {
  var pieces = lines.map(line => piece(line))
  while pieces.size < cast_size {
    pieces.push(piece("Zed large triangular blue lid size shape"))
  }

  Cast { pieces }
}

// Ann is with Bob and Cat with Dan, and those four belong to the first player. The others are in
// the drawer. Eve breaks up both couples, Fay lures Ann away, and Gus suits nobody.
pub fn two_couples() -> Cupboard {
  var cupboard = Cupboard(cast_of([
    "Ann small square red lid color size",
    "Bob large round red tub size shape",
    "Cat medium square yellow lid color shape",
    "Dan small square blue tub size shape",
    "Eve large round yellow lid size shape",
    "Fay small triangular red tub shape color",
    "Gus large triangular blue tub size shape",
  ]))
  for id in 0..4 { _ = cupboard.introduce(id, :first) }
  cupboard
}

// The first player adds this piece to the two couples.
pub fn turn_with(newcomer: Id) -> Turn {
  Game(two_couples()).foresee(newcomer) else panic("that piece isn't in the drawer")
}

// The game that you lose to Aunt Marge in cupboard 7, by 41 hearts to 44.
pub const lost_game: List<Text> = [
  "Clyde", "Ingrid", "Stew", "Edna", "Lottie", "Jarvis", "Norma", "Rita", "Hugo", "Midge",
]

// The link to that game, as it stood after so many moves.
pub fn lost_game_link(moves: Int) -> Text {
  "?deal=7&with=marge&moves={lost_game[..moves].join(",")}"
}

// A game as every version has saved it. `rival` is such as "marge", or is empty for a friend.
pub fn game_json(number: Int, rival: Str, moves: Str) -> Text {
  ids = moves.words().list().map(name => "{names.find(name) else panic("nobody has that name")}")
  opponent = if rival.is_empty() { "" } else { "\"rival\":\"{rival}\"," }
  "\{\"deal_number\":{number},{opponent}\"moves\":[{ids.join(",")}]}"
}

// Games as an earlier version kept them, all in one list under the key "games".
pub fn list_json(games: [Str]) -> Text { `{"games":[` + games.join(",") + "]}" }

pub const lost_json = game_json(7, "marge", lost_game.join(" "))
pub const friendly_json = `{"deal_number":12,"moves":[0,12,16]}`
