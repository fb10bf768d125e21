// Every way that a cupboard's couples can go, worked out once. Who pairs with whom doesn't depend
// on who owns them, so a few thousand places stand for the millions of ways to play a game.
import ./cupboard { Cupboard, Link }
import ./pieces { Hearts, Id, cast_size, everyone }
import ./shelves { Player, Shelves }

pub type Atlas { places: List<Place>, index: Map<Address, Int> }

// It's no matter who owns the pieces in this cupboard.
type Place { cupboard: Cupboard, drawer: List<Id>, hearts: List<Hearts>, roads: [Road?; cast_size] }

// What comes of adding one piece.
type Road { chain: List<Link>, to: Int }

type Address { drawer: List<Id>, partners: [Id?; cast_size] }

fn address_of(shelves: Shelves) -> Address {
  Address { drawer: shelves.drawer(), partners: shelves.partners }
}

// A place, with its owners. `firsts` has a bit for each of the first player's pieces.
pub type Position { place: Int, firsts: u32 }

fn Position.owner(self, id: Id) -> Player {
  if (@firsts >> id) & 1 == 1 { :first } else { :second }
}

fn Position.with_owner(self, id: Id, player: Player) -> Position {
  bit = u32(1) << id
  Position { ..self, firsts: if player == :first { @firsts | bit } else { @firsts & ~bit } }
}

pub fn Atlas.new(start: Cupboard) -> Atlas {
  var atlas = Atlas { places: [], index: Map() }
  _ = atlas.chart(start)
  atlas
}

// Adds this cupboard's place and all that can follow it, unless it's there. Returns its number.
fn Atlas.chart(edit self, cupboard: Cupboard) -> Int {
  address = address_of(cupboard.shelves)
  if @index.get(address) is some(known) { return known }

  var roads: [Road?; cast_size] = [none; cast_size]
  for newcomer in address.drawer {
    var next = copy cupboard
    chain = next.introduce(newcomer, :first)
    roads[newcomer] = Road { chain, to: @chart(next) }
  }

  hearts = everyone.map(id => cupboard.shelves.hearts_of(id))
  @places.push(Place { cupboard, drawer: address.drawer, hearts, roads })
  @index[address] = @places.size - 1
  @places.size - 1
}

// This is none if no moves lead from the atlas's start to these couples.
pub fn Atlas.locate(self, cupboard: Cupboard) -> Position? {
  place = try @index.get(address_of(cupboard.shelves))
  if @places[place].cupboard.shelves.cast != cupboard.shelves.cast { return none }

  var position = Position { place, firsts: 0 }
  for id in 0..cast_size {
    if cupboard.shelves.owners[id] is some(owner) { position = position.with_owner(id, owner) }
  }

  position
}

pub fn Atlas.drawer(self, at: Position) -> [Id] { @places[at.place].drawer }

fn Atlas.road(self, from: Position, newcomer: Id) -> read Road {
  @places[from.place].roads[newcomer] else panic("that piece isn't in the drawer")
}

pub fn Atlas.after(self, from: Position, newcomer: Id, player: Player) -> Position {
  Position { ..from.with_owner(newcomer, player), place: @road(from, newcomer).to }
}

pub fn Atlas.chain(self, from: Position, newcomer: Id) -> [Link] { @road(from, newcomer).chain }

pub fn Atlas.score(self, at: Position, player: Player) -> Int {
  hearts = @places[at.place].hearts
  everyone.sum(id => if at.owner(id) == player { hearts[id] } else { 0 })
}

pub fn Atlas.shelves(self, at: Position) -> Shelves {
  var shelves = @places[at.place].cupboard.shelves
  for id in 0..cast_size {
    if shelves.holds(id) { shelves.owners[id] = at.owner(id) }
  }

  shelves
}
