// Small casts for tests whose answers are worked out by hand.
import ./pieces { Cast, Color, Feature, Kind, Piece, PieceSize, Shape, Taste, cast_size }

// Reads a line such as "Ann small round red lid size shape", which ends with the piece's taste.
pub fn piece(line: Str) -> Piece { read_piece(line) else panic("that isn't a piece") }

fn read_piece(line: Str) -> Piece? {
  [name, size, shape, color, kind, first, second] = line.split(' ').list() else return none
  Piece {
    name,
    kind: try Kind.from_name(kind),
    size: try PieceSize.from_name(size),
    shape: try Shape.from_name(shape),
    color: try Color.from_name(color),
    taste: Taste { first: try Feature.from_name(first), second: try Feature.from_name(second) },
  }
}

// The rest of the cast is filled with spare lids.
pub fn cast_of(lines: [Str]) -> Cast {
  var pieces = lines.map(line => piece(line))
  while pieces.size < cast_size {
    pieces.push(piece("Zed large triangular blue lid size shape"))
  }

  Cast { pieces }
}
