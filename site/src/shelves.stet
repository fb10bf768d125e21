// Who is in the cupboard and who is with whom, at any moment, even in the middle of a chain.
import ./pieces { Cast, Hearts, Id, Kind, Piece, cast_size, everyone }

pub type Player = first | second

pub fn Player.other(self) -> Player {
  claim result != self

  if self == :first { :second } else { :first }
}

// A piece that has no owner is still in the drawer.
pub data Shelves {
  cast: Frozen<Cast>,
  owners: [Player?; cast_size] = [none; cast_size],
  partners: [Id?; cast_size] = [none; cast_size],
}

pub fn Shelves.piece(self, id: Id) -> read Piece { @cast.pieces[id] }

pub fn Shelves.kind(self, id: Id) -> Kind { @cast.pieces[id].kind }

pub fn Shelves.name(self, id: Id) -> Str { @cast.pieces[id].name }

pub fn Shelves.holds(self, id: Id) -> Bool { @owners[id] is not none }

pub fn Shelves.drawer(self) -> List<Id> {
  claim every id: Id { result.has(id) == (@owners[id] is none) }
  claim result.is_empty() == @is_drawer_empty()

  everyone.filter(id => not @holds(id))
}

pub spec fn Shelves.is_drawer_empty(self) -> Bool {
  every id: Id { @owners[id] is not none }
}

pub spec fn Shelves.spare_count(self) -> Int { @owners.count(owner => owner is none) }

pub fn Shelves.spares(self, kind: Kind) -> List<Id> { @drawer().filter(id => @kind(id) == kind) }

// The whole drawer, in the order that the page lays it out.
pub fn Shelves.spares_in_order(self) -> List<Id> { Kind.all.flat_map(kind => @spares(kind)) }

pub fn Shelves.residents(self, kind: Kind) -> List<Id> {
  everyone.filter(id => @holds(id) and @kind(id) == kind)
}

// Whether the judge is in the cupboard, and prefers the other to its current situation.
pub fn Shelves.is_willing(self, judge: Id, other: Id) -> Bool {
  spec beats_its_partner = if @partners[judge] is some(partner) {
    @cast.prefers(judge, other, partner)
  } else {
    true
  }

  claim result
    == (@owners[judge] is not none and @cast.can_pair(judge, other) and beats_its_partner)

  if not @holds(judge) or not @cast.can_pair(judge, other) { return false }
  current = @partners[judge] else return true
  @cast.prefers(judge, other, current)
}

// Leaves the piece single, and its partner too.
pub fn Shelves.separate(edit self, id: Id) {
  if @partners[id] is some(partner) { @partners[partner] = none }
  @partners[id] = none
}

pub fn Shelves.join(edit self, a: Id, b: Id) {
  @partners[a] = b
  @partners[b] = a
}

pub fn Shelves.hearts_of(self, id: Id) -> Hearts {
  partner = @partners[id] else return 0
  @cast.hearts(id, partner)
}

pub fn Shelves.score(self, player: Player) -> Int {
  claim result == range_list(0, cast_size).sum(id => points(self, player, id))

  // No piece that has found a match goes uncounted, and singles alone score nothing.
  claim every id: Id {
    if @owners[id] == player and @partners[id] is some(partner) {
      result >= @cast.hearts(id, partner)
    }
  }

  claim if every id: Id { @owners[id] != player or @partners[id] is none } { result == 0 }
  claim 0 <= result <= 7 * cast_size

  everyone.sum(id => if @owners[id] == player { @hearts_of(id) } else { 0 })
}

// A paired piece earns its owner the hearts that it has for its partner, whoever owns that.
spec fn points(shelves: Shelves, player: Player, id: Int) -> Int {
  if 0 <= id < cast_size
      and shelves.owners[id] == player
      and shelves.partners[id] is some(partner) {
    shelves.piece(id).hearts_for(shelves.piece(partner))
  } else {
    0
  }
}
