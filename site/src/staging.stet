// Where each piece stands, and the face that it makes.
import ./faces { Mood }
import ./figures { radius, rim_height, standing_height }
import ./pieces { Hearts, Id }
import ./shelves { Shelves }

// Single lids have the top shelf, which is number 0, and tubs have those below it.
pub table Layout | width: F64 | tub_shelves: Int {
  wide           | 840.0      | 2
  tall           | 560.0      | 3
}

// This leaves a clear gap between the tallest couple's tag and those on the shelf above.
const shelf_spacing = 176.0
const widest_tag = 130.0

pub fn shelf_y(shelf: Int) -> F64 { 150.0 + F64(shelf) * shelf_spacing }

pub fn Layout.height(self) -> F64 { shelf_y(@tub_shelves) + 28.0 }

// The way from `x` to the middle of the cupboard, which is 1 for right and -1 for left.
pub fn Layout.inward(self, x: F64) -> F64 {
  if x <= @width / 2.0 { 1.0 } else { -1.0 }
}

pub data Point { x: F64, y: F64 }

// The room that a tag or a number takes up.
pub data Patch { center: Point, width: F64, height: F64 }

// There has to be room between them for their outlines.
pub fn Patch.crowds(self, other: Patch) -> Bool {
  (@center.x - other.center.x).abs() < (@width + other.width) / 2.0 + 2.0
    and (@center.y - other.center.y).abs() < (@height + other.height) / 2.0 + 2.0
}

pub fn Layout.fits(self, patch: Patch) -> Bool {
  patch.width / 2.0 <= patch.center.x <= @width - patch.width / 2.0
    and patch.height / 2.0 <= patch.center.y <= @height() - patch.height / 2.0
}

pub data Actor {
  key id: Id,
  at: Point,
  mood: Mood,
  is_seated: Bool = false,
  is_squeezed_in: Bool = false,  // Its tag is raised, to clear its neighbors' tags.
  has_suitcase: Bool = false,
  is_in_shadow: Bool = false,
}

// The tubs come first, so that lids are drawn over them. `moves` has the newcomers in order.
pub fn actors(shelves: Shelves, moves: [Id], layout: Layout) -> List<Actor> {
  var placed = place_tubs(shelves, moves, layout)
  singles = shelves.residents(:lid).filter(id => shelves.partners[id] is none)
  for id in shelves.residents(:lid) {
    mood = everyday_mood(shelves, id)
    if shelves.partners[id] is some(tub) {
      at = seated(shelves, id, actor_of(placed, tub))
      placed.push(Actor { id, at, mood, is_seated: true })
    } else {
      position = singles.count(other => other < id)
      feet = Point { x: spread(position, singles.size, layout), y: shelf_y(0) }
      is_squeezed_in = position % 2 == 1 and spacing(singles.size, layout) < widest_tag
      placed.push(Actor { id, at: standing(shelves, id, feet), mood, is_squeezed_in })
    }
  }

  placed
}

pub fn actor_of(placed: [Actor], id: Id) -> Actor {
  placed.first_where(actor => actor.id == id) else panic("that piece isn't in the cupboard")
}

// Tubs are dealt out to the shelves as they arrive, so none ever changes its shelf.
fn place_tubs(shelves: Shelves, moves: [Id], layout: Layout) -> List<Actor> {
  tubs = shelves.residents(:tub).sorted_by(id => moves.find(id) else -1)
  rows = layout.tub_shelves
  List.filled_by(tubs.size, order => {
    row = order % rows
    x = spread(order / rows, (tubs.size - row).ceil_div(rows), layout)
    Actor {
      id: tubs[order],
      at: Point { x, y: shelf_y(row + 1) },
      mood: everyday_mood(shelves, tubs[order]),
    }
  })
}

// The x of one of `count` pieces that share a shelf.
fn spread(position: Int, count: Int, layout: Layout) -> F64 {
  layout.width / 2.0 + spacing(count, layout) * (F64(position) - F64(count - 1) / 2.0)
}

fn spacing(count: Int, layout: Layout) -> F64 { min(330.0, (layout.width - 30.0) / F64(count)) }

// A lid that's too large sits further back, so that it doesn't hide its tub's face.
fn seated(shelves: Shelves, lid: Id, tub: Actor) -> Point {
  overhang = max(0.0, radius(shelves.piece(lid).size) - radius(shelves.piece(tub.id).size))
  Point { x: tub.at.x, y: tub.at.y - rim_height(shelves.piece(tub.id)) - 5.0 - 0.65 * overhang }
}

pub fn standing(shelves: Shelves, lid: Id, feet: Point) -> Point {
  Point { x: feet.x, y: feet.y - standing_height(shelves.piece(lid)) }
}

pub const tag_height = 21.0
const pointer_length = 6.0

// A tag's pointer goes from its middle to `tip` below that, which is negative if it points up.
pub data Tag { hearts: Text, center: Point, width: F64, tip: F64 }

pub fn Tag.top(self) -> F64 { @center.y + min(-tag_height / 2.0, @tip) }

pub fn Tag.patch(self) -> Patch {
  height = @center.y + max(tag_height / 2.0, @tip) - @top()
  Patch { center: Point { x: @center.x, y: @top() + height / 2.0 }, width: @width, height }
}

// A tag is stuck to the edge of the shelf, except that a seated lid has its own overhead. Either
// points at its piece. `later` is how many hearts a spoiler says that the piece will have.
pub fn tag_of(actor: Actor, shelves: Shelves, later: Hearts?) -> Tag {
  piece = shelves.piece(actor.id)
  now = shelves.hearts_of(actor.id)
  hearts = if later is some(then) and then != now { "♥{now}→{then}" } else { "♥{now}" }
  width = 20.0 + 8.5 * F64(piece.name.size) + 12.0 * F64(hearts.char_count())
  reach = tag_height / 2.0 + pointer_length
  (drop, tip) = match piece.kind {
    :tub => (14.0, -reach)
    :lid if actor.is_seated => (-min(0.62 * radius(piece.size) + 11.0, 34.0), reach)
    :lid if actor.is_squeezed_in => (standing_height(piece) - 14.0, 0.0)  // It's on the lid.
    :lid => (standing_height(piece) + 14.0, -reach)
  }

  Tag { hearts, center: Point { x: actor.at.x, y: actor.at.y + drop }, width, tip }
}

pub fn everyday_mood(shelves: Shelves, id: Id) -> Mood {
  if not shelves.holds(id) { return :hopeful }
  match shelves.hearts_of(id) {
    0 => :lonely
    1..=3 => :restless
    4..=5 => :hopeful
    else => :happy
  }
}
